// The numbered versions of the rules, and what each one added.

// New games have these rules, and older ones keep theirs. README.md says when this has to go up.
pub const newest_rules = 3

pub type Rules = Int where 1 <= it <= newest_rules

// Code asks `Yard.offers` about these. Claims compare the number themselves, so that a slip here
// can't move both.
pub table Feature | since: Rules {
  orders          | 2
  vigor           | 2
  more_plugs      | 3
}

pub fn Feature.is_in(self, rules: Rules) -> Bool { rules >= @since }
