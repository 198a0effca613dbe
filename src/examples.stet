// The owner's examples: an order, one save from outside, and how the order should end.
import ./rules { Email, FieldId, RuleId }
import ./values { Value, Values }

pub data Example {
  name: Text,
  given: Map<FieldId, Value> = Map(),

  // The rules that are given as disabled, but have no switch, since no rule disables or enables
  // them. Adding one for an example's sake would change the analysis.
  disabled: Set<RuleId> = Set(),

  save: Map<FieldId, Value> = Map(),
  expectations: List<Expectation> = [],
}

// `text` is as the owner wrote it.
pub data Expectation { text: Text, test: Test }

pub type Test = field(FieldId, Values) | email(EmailTest)

pub data EmailTest { name: Text, quoted: List<(FieldId, Value)>, is_wanted: Bool }

// Whether the email would count, if its fields had the right values.
pub fn EmailTest.fits(self, email: Email) -> Bool {
  email.name == @name and @quoted.all(((field, _)) => email.quotes.has(field))
}
