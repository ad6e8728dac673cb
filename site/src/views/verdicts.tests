import test_tabs { BrowserTab, css, open_tab }
import ../player { place, square }

with test_tabs

// The words beside the same drawing as the monkey at D2 has, in this part of the page.
fn explanation(tab: BrowserTab, part: Str) -> List<Text> {
  outline = tab.attribute(css(".field .witness[transform='translate(300 100)'] .verdict path"), "d")
    else panic("a mark has no outline")
  tab.texts(css("{part} .verdicts p:has(path[d='{outline}'])"))
}

test "the legend and How to play explain each mark that a witness gets" {
  (fox, label, meaning) = each(
    ("", "Tick", "Its report is true as the board stands."),
    (
      "B2",
      "?",
      "It sees too many foxes, or would run when it didn't, but another pair may yet block its view.",
    ),
    ("C2", "!", "Its report can't be true until a pair moves."),
  )
  tab = open_tab("/?forest=tale-7")
  if fox != "" { place(tab, fox, "east") }
  tab.hover(square("E5"))
  expect explanation(tab, ".legend") == [meaning]
  expect tab.texts(css(".legend p:has([aria-label='{label}'])")) == [meaning]
  tab.click("How to play")
  expect explanation(tab, "dialog") == [meaning]
  expect tab.has_text(css("dialog"), "a witness that saw no fox starts with one")
}
