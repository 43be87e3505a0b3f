// Phrases that several screens use.
import locale
import ../../share/purposes { Purpose }
import ../../src/rows { Source }

pub fn packets(count: Int) -> Text { count.with_noun("packet", "packets") }

pub fn origin(source: Source, year: Int) -> Text {
  match source {
    :company => "packed by the company for {year}"
    :home_saved => "home-saved in {year}"
  }
}

pub fn purpose_text(purpose: Purpose) -> Text {
  match purpose {
    :grow => "Simply to grow"
    :save_seed(due) => "Promises seed by {locale.date(due)}"
  }
}
