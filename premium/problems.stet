// What can stop a quote.
import ./facts { Fact, Reading }

pub type Problem = missing_fact(Fact) | wrong_kind(Reading)

pub Problem is Shown {
  fn text(self) -> Text {
    match self {
      :missing_fact(fact) => "{fact} isn't given"
      :wrong_kind(reading) => "{reading} isn't the kind of value that the manual expects"
    }
  }
}
