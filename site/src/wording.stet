// Phrases that several screens use.
import locale
import ../../share/purposes { Purpose }

pub fn packets(count: Int) -> Text { count.with_noun("packet", "packets") }

pub fn purpose_text(purpose: Purpose) -> Text {
  match purpose {
    :grow => "Simply to grow"
    :save_seed(due) => "Promises seed by {locale.date(due)}"
  }
}
