// The fixes of each scope. Alike ones are merged, and the claims say that this loses none of them.
import ./content
import ./fixes { Fix }
import ./losses
import ./nesting
import ./patterns { Pattern }
import ./rules { Offer }
import ./scopes { Scope }
import ./sentences { Sentence }
import ./wordings { Evidence, Standing }

pub type FixTable { by_scope: Map<Scope, List<Fix>> = Map() }

pub spec fn FixTable.covers(self, scope: Scope, added: Fix) -> Bool {
  @by_scope.get(scope) is some(reaching) and any fix in reaching { fix.covers(added) }
}

pub spec fn FixTable.has_pattern(self, scope: Scope, pattern: Pattern) -> Bool {
  @by_scope.get(scope) is some(reaching) and any fix in reaching { fix.pattern == pattern }
}

pub spec fn FixTable.may_replace(self, scope: Scope, standing: Standing) -> Bool {
  @by_scope.get(scope) is some(reaching) and any fix in reaching { fix.may_replace(standing) }
}

pub fn FixTable.new() -> FixTable { FixTable {} }

pub fn FixTable.add(edit self, scope: Scope, fix: Fix) {
  claim @covers(scope, fix)
  claim every other: Scope {
    every added: Fix {
      if (old self).covers(other, added) { @covers(other, added) }
    }
  }

  claim every other: Scope {
    every pattern: Pattern {
      if @has_pattern(other, pattern) {
        (old self).has_pattern(other, pattern) or (other == scope and pattern == fix.pattern)
      }
    }
  }

  claim every other: Scope {
    every standing: Standing {
      if @may_replace(other, standing) {
        (old self).may_replace(other, standing) or (other == scope and fix.may_replace(standing))
      }
    }
  }

  fixes.add(edit @by_scope.get_or_insert(scope, []), fix)
}

pub fn FixTable.infer_earlier_wordings(edit self, evidence: Map<Scope, Evidence>) {
  claim every scope: Scope {
    every added: Fix {
      if (old self).covers(scope, added) { @covers(scope, added) }
    }
  }

  claim every scope: Scope {
    every pattern: Pattern {
      if @has_pattern(scope, pattern) { (old self).has_pattern(scope, pattern) }
    }
  }

  claim every scope: Scope {
    every standing: Standing {
      if @may_replace(scope, standing) { (old self).may_replace(scope, standing) }
    }
  }

  for scope, edit reaching in @by_scope {
    in_scope = evidence.get(scope) else continue
    fixes.infer_earlier_wordings(edit reaching, in_scope)
  }
}

pub fn FixTable.offers(self, scope: Scope, repeat: Sentence) -> List<Offer> {
  // Each fix that was added has its say, and merging it added no doubt.
  claim every added: Fix {
    if @covers(scope, added) {
      any offer in result {
        offer.proposal.translation() == added.pattern.adapt(repeat).translation()
          and if added.is_sure_of(repeat) { offer.proposal is :sure(_) }
      }
    }
  }

  claim every added: Fix {
    if @covers(scope, added) and added.replaces_any_wording() {
      any offer in result { offer.replaces_any_wording }
    }
  }

  claim every offer in result {
    if offer.replaces_any_wording { not offer.proposal.doubts_wording() }
  }

  claim every offer in result {
    any pattern: Pattern {
      @has_pattern(scope, pattern)
        and offer.proposal.translation() == pattern.adapt(repeat).translation()
    }
  }

  claim every offer in result {
    if offer.proposal is :sure(translation) {
      content.keeps_values(translation, repeat.original)
        and nesting.nests(translation)
        and nesting.keeps_unpaired(translation, repeat.original)
        and not losses.changes_protected_words(translation, repeat.present(), repeat.original)
        and (repeat.present().is_empty() or @may_replace(scope, Standing.of(repeat)))
    }
  }

  reaching = @by_scope.get(scope) else return []
  reaching.map(fix => fix.offer(repeat))
}
