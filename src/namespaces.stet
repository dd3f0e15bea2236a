// A tag that's copied to another place in its unit leaves behind the namespace declarations around
// it. This works out which of them have to be made again, so that each prefix keeps its meaning.
import ./inline { Inline }
import ./pieces { Piece }
import ./tags { Tag }
import ./xml_reader { Declaration, Namespaces, Span }

// A false alarm, as from a colon among the words, only adds a needless declaration.
fn may_use(markup: Str, declaration: Declaration) -> Bool {
  prefix = declaration.name.strip_prefix("xmlns:") else return markup.has('<')
  markup.contains("{prefix}:")
}

// The declarations around a tag that it relies on.
fn inherited(text: Str, tag: Tag) -> List<Declaration> {
  tag.namespaces.all().filter(declaration => {
    not tag.declarations.has(declaration) and may_use(text[tag.span.from..tag.span.to], declaration)
  })
}

fn attributes(declarations: [Declaration]) -> Text {
  declarations
    .map(declaration => xml_reader.attribute(declaration.name, declaration.namespace))
    .join("")
}

// The markup that a tag of the original has in a new translation.
pub data Respelled { identity: Text, markup: Text }

// What writing a sentence has to declare. The holder is its target, or its segment's mark there.
pub data Needs { on_holder: Text = "", on_tags: List<Respelled> = [], on_kept_target: Text = "" }

pub fn Needs.declared_in(self, take translation: List<Piece>) -> List<Piece> {
  var unplaced = copy @on_tags
  for edit piece in translation {
    if unplaced.find_where(tag => tag.identity == piece.identity) is some(at) {
      piece.text = unplaced.remove(at).markup
    }
  }

  translation
}

// Carries tags from a unit's `originals` to its target. A prefix is normally declared once, on the
// element that gets the tags. But a `contested` one has several meanings in the unit, and that
// element may need another. So each tag that uses it declares it for itself.
pub type Carrier {
  text: Str,
  originals: read Inline,
  around: Namespaces,
  has_declarations: Bool,
  contested: Set<Text>,
}

// `inside` are the unit's declarations that a tag may leave behind or come under.
pub fn Carrier.new(
  text: Str,
  originals: Inline,
  around: Namespaces,
  inside: [Declaration],
) -> Carrier {
  from text, originals

  var meanings = Map<Text, Text>(), contested = Set<Text>()
  for declaration in inside {
    first = around.get(declaration.name) else declaration.namespace
    if meanings.get_or_insert(declaration.name, first) != declaration.namespace {
      contested.add(declaration.name)
    }
  }

  Carrier { text, originals, around, has_declarations: not inside.is_empty(), contested }
}

fn Carrier.on_tag(self, tag: Tag) -> Text {
  if @contested.is_empty() { return "" }
  attributes(inherited(@text, tag).filter(declaration => @contested.has(declaration.name)))
}

// Returns the originals' markup in `span`, with the contested prefixes declared on its tags.
pub fn Carrier.markup(self, span: Span) -> Text {
  var markup = "", copied_to = span.from
  for tag in @originals.tags_in(span) {
    markup.add(@text[copied_to..tag.name_end])
    markup.add(@on_tag(tag))
    copied_to = tag.name_end
  }

  markup + @text[copied_to..span.to]
}

// What an element has to declare to hold the tags in `span`, if `in_force` is what it has.
pub fn Carrier.for_holder(self, span: Span, in_force: Namespaces) -> Text {
  if not @has_declarations { return "" }
  var missing = List<Declaration>()
  for tag in @originals.tags_in(span) {
    for declaration in inherited(@text, tag) {
      if not @contested.has(declaration.name) and not in_force.has(declaration) {
        missing.push_unique(declaration)
      }
    }
  }

  attributes(missing)
}

pub fn Carrier.respell(self, tag: Tag) -> Respelled {
  piece = @originals.parts[tag.position]
  at = tag.name_end - tag.span.from
  Respelled { identity: piece.identity, markup: piece.text[..at] + @on_tag(tag) + piece.text[at..] }
}

pub fn Carrier.for_tags(self, span: Span) -> List<Respelled> {
  if @contested.is_empty() { [] } else { @originals.tags_in(span).map(tag => @respell(tag)) }
}

// For a sentence whose texts are at these spans.
pub fn Carrier.needs(self, original: Span, translation: Span, in_holder: Namespaces) -> Needs {
  if not @has_declarations { return Needs {} }
  left_behind = in_holder.all().filter(declaration => {
    not @around.has(declaration) and may_use(@text[translation.from..translation.to], declaration)
  })

  Needs {
    on_holder: @for_holder(original, in_holder),
    on_tags: @for_tags(original),
    on_kept_target: attributes(left_behind),
  }
}

// A closing tag's identity includes its opening tag's, so it has what that one inherits too.
data Heir { piece: Piece, inherited: List<Declaration> }

fn identity_without(tag: Piece, declarations: [Declaration]) -> Text {
  var identity = copy tag.identity
  for declaration in declarations {
    attribute = tags.attribute_identity(declaration.name, declaration.namespace)
    identity = identity.replace(attribute, "")
  }

  identity
}

fn Heir.matches(self, tag: Piece) -> Bool {
  identity_without(tag, @inherited) == identity_without(@piece, @inherited)
}

// Knows the originals' tags again in a translation where they declare what they had inherited.
// `heirs` has them by their identity without any of the declarations in `inherited`.
pub type Matcher { inherited: List<Declaration>, heirs: Map<Text, List<Heir>> }

pub fn Matcher.new(text: Str, originals: Inline) -> Matcher {
  var heirs = originals.parts.map(piece => Heir { piece, inherited: [] }), open = List<Size>()
  for tag in originals.tags { heirs[tag.position].inherited = inherited(text, tag) }
  for at, part in originals.parts {
    if part.kind == :opening { open.push(at) }
    if part.kind == :closing {
      opening = heirs[open.pop() else panic("tags nest")]
      heirs[at].inherited.extend(opening.inherited)
    }
  }

  of_tags = Set.of(heirs.filter(heir => heir.piece.kind.is_tag)).keys()
  all = Set.of(of_tags.flat_map(heir => heir.inherited)).keys()
  Matcher { heirs: of_tags.group_by(heir => identity_without(heir.piece, all)), inherited: all }
}

pub fn Matcher.restore(self, edit translation: Inline) {
  for edit part in translation.parts {
    alike = @heirs.get(identity_without(part, @inherited)) else continue
    heir = alike.first_where(heir => heir.piece.identity == part.identity)
      else alike.first_where(heir => heir.matches(part))
      else continue
    if heir.piece.identity != part.identity { part = Piece { ..heir.piece, kind: part.kind } }
  }
}
