import test_tabs { BrowserTab, css, open_tab }
import ../rules/catalog { Subject, subject_of, title_of }
import ../town/opening

with test_tabs

fn open_card(branch: Branch) -> BrowserTab {
  tab = open_tab("/")
  tab.press_in(branch.label, "enter")
  tab
}

fn line_for(tab: BrowserTab, subject: Subject) -> Text { tab.texts(css(".progress"))[Int(subject)] }

test "a branch's card counts the different titles of each subject in its stock" {
  tab = open_card(:central)
  titles = Set.of(opening.town().library.collection.stock_at(:central).map(title_of))
  expect line_for(tab, :history) == "History: 36 titles"
  expect tab.texts(css(".progress")) == Subject.all.map(subject => {
    "{subject.label}: {catalog.titles_of(subject).count(title => titles.has(title))} titles"
  })
}
