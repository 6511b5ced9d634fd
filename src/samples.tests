// Helpers that the tests of several modules share.
import ./months { Month, Span }

pub fn month(text: Str) -> Month { Month.read(text) else panic("a test names a real month") }

pub fn span(from: Str, through: Str) -> Span { Span { from: month(from), through: month(through) } }

// Generated spans fall in a few months, so that they often overlap or touch.
pub const sample_months = 12

pub type SampleMonth = Int where 0 <= it < sample_months
pub data SampleSpan { one_end: SampleMonth, other_end: SampleMonth }

pub fn SampleSpan.span(self) -> Span {
  Span { from: Month(min(@one_end, @other_end)), through: Month(max(@one_end, @other_end)) }
}
