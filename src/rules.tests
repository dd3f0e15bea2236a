import ./samples { parse, sentence }

fn sure(text: Str) -> Offer { Offer { correction: text, proposal: :sure(parse(text)) } }

fn unsure(text: Str) -> Offer {
  Offer { correction: "?", proposal: :unsure(:tags, parse(text)) }
}

fn impossible() -> Offer { Offer { correction: "!", proposal: :impossible(:ambiguous) } }

fn stop() -> Sentence { sentence("Stop", "Halt") }

test "corrections that agree are written if one of them is sure" {
  expect decide(stop(), [sure("Stopp")]) == :write(parse("Stopp"))
  expect decide(stop(), [unsure("Stopp"), sure("Stopp")]) == :write(parse("Stopp"))
  expect decide(stop(), [unsure("Stopp")]) == :doubtful("?", :tags, parse("Stopp"))
  expect decide(stop(), [impossible()]) == :doubtful("!", :ambiguous, none)
}

test "corrections that don't agree compete" {
  rival = each(sure("Ende"), sure("Halt"), unsure("Ende"), impossible())
  expect decide(stop(), [sure("Stopp"), sure("Stopp"), rival]) == :competing(sure("Stopp"), rival)
  expect decide(stop(), [rival, sure("Stopp")]) == :competing(rival, sure("Stopp"))
}

test "a protected sentence gets neither a correction nor a comment" {
  offer = each(sure("Stopp"), unsure("Stopp"), impossible())
  expect decide(Sentence { ..stop(), is_locked: true }, [offer]) == :locked
  expect decide(Sentence { ..stop(), is_reviewed: true }, [offer, sure("Ende")]) == :reviewed
}

test "being missplit is the first reason for a comment" {
  missplit = Sentence { ..sentence("Stop", ""), is_missplit: true }
  other = each(sure("Stopp"), sure("Ende"), impossible())
  expect decide(missplit, [sure("Stopp"), other]) == :doubtful("Stopp", :missplit, none)
}

test "a sentence that's right already needs nothing" {
  expect decide(stop(), [each(sure("Halt"), unsure("Halt"))]) == :already_right
}

fn doubting(name: Str, doubt: Doubt, replaces_any_wording: Bool = false) -> Offer {
  Offer { correction: name, proposal: :unsure(doubt, parse("Stopp")), replaces_any_wording }
}

fn named_in_comment(offers: [Offer]) -> Text {
  :doubtful(name, _, _) = decide(stop(), offers) else panic("each is in doubt")
  name
}

test "of corrections that agree, the first that came nearest to being written gives the reason" {
  (early, loss) =
    (each(Doubt.wording, :word_form, :reverts_number), each(Doubt.protected, :lost_tag))
  offers = [
    doubting("a", early),
    doubting("b", :word_form),
    doubting("c", :only_approved),
    doubting("d", :only_approved),
    doubting("e", loss),
    doubting("f", :protected),
  ]
  expect [2, 4, 6].map(count => named_in_comment(offers[..count])) == ["a", "c", "e"]
}

test "a correction that replaces any wording speaks just in place of a doubt of the wording" {
  (plural, any_wording) = (doubting("a", :word_form), doubting("b", :word_form, true))
  expect named_in_comment([plural, any_wording]) == "a"
  expect named_in_comment([plural, doubting("c", :only_approved), any_wording]) == "b"
  expect named_in_comment([doubting("c", :wording), plural, any_wording]) == "b"
}
