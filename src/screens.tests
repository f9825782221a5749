// Helpers for using and reading the parts of the page that several features' scenes need.
import test_tabs { BrowserTab, css }

pub fn sign_in_by_form(tab: BrowserTab, name: Str, password: Str) {
  tab.type("Email", "{name}@example.com")
  tab.type("Password", password)
  tab.click("Sign in")
}

pub fn pledge(tab: BrowserTab, button: Str, amount: Str) {
  tab.click(button)
  tab.type(css("dialog input"), amount)
  tab.click("Seal pledge")
}

// The parts of a bar, in MB.
pub fn widths(tab: BrowserTab, bar: Str) -> List<Int> {
  List.filled_by(tab.count(css("{bar} > span")), i => {
    style = tab.attribute(css("{bar} > :nth-child({i + 1})"), "style") else ""
    style.replace("flex-grow:", "").replace(";", "").trim().to_int() else panic("it has a width")
  })
}

pub const lookup_field = css(".lookup input")

pub fn look_up(tab: BrowserTab, line: Str) -> Text {
  tab.type(lookup_field, line)
  tab.texts(css(".answer .card > *, .answer p")).join(" | ")
}
