// Reading what a screen shows.
import test_tabs { BrowserTab, css }

// The texts in a table's column, which counts from 1.
pub fn column(tab: BrowserTab, table: Str, number: Int) -> List<Text> {
  tab.texts(css("{table} tbody tr > :nth-child({number})"))
}
