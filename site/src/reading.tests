// Helpers for the page tests.
import test_tabs { BrowserTab, css }

// A readout's figure, followed by its sentences.
pub fn readout(tab: BrowserTab, id: Str) -> List<Text> { tab.texts(css("#{id} strong, #{id} p")) }

pub fn text_of(tab: BrowserTab, id: Str) -> Text { tab.texts(css("#{id}")).join("|") }

// A number from the one element that matches.
pub fn number_in(tab: BrowserTab, selector: Str, name: Str) -> F64? {
  (try tab.attribute(css(selector), name)).to_float()
}
