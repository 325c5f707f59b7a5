import test_tabs { BrowserTab, css, wait }
import ../rules/people { Person }
import ./player { IdleScroller, open_after }
import ./rack { RackScroller }

with test_tabs
with RackScroller = IdleScroller {}

test "the directory lists everyone, and can be searched for widows" {
  tab = open_after(0)
  expect tab.count(css(".directory td button")) == 18
  tab.type("Search the directory", "widow")
  tab.press("enter")
  expect tab.texts(css(".directory td")) == [
    "Loam, Mrs. Ada", "widow, beekeeper", "Nether Sallow",
    "Pike, Mrs. Hannah", "widow, laundress", "Nether Sallow",
    "Sprat, Mrs. Olive", "widow, fishmonger", "Wendmouth",
  ]
}

fn search_for(tab: BrowserTab, words: Str) -> List<Text> {
  tab.type("Search the directory", words)
  wait(1s)
  tab.texts(css(".directory td button"))
}

test "the directory knows a title in full" {
  tab = open_after(2)
  for words in ["Captain", "capta", "Capt."] {
    expect search_for(tab, words) == ["Fell, Capt. Noah", "Rudd, Capt. Elias"]
  }

  expect search_for(tab, "COLONEL") == ["Blount, Col. Hector"]
  expect search_for(tab, "Doctor") == ["Crake, Dr. Marian"]
  expect search_for(tab, "Reverend") == ["Gale, Rev. Septimus"]
}

test "the directory opens with Bellini, and ends with the Miss Wards" {
  names = open_after(0).texts(css(".directory td button"))
  expect names[..3] == ["Bellini, Mr. Luca", "Blount, Col. Hector", "Bunce, Mrs. Gwen"]
  expect names[15..] == ["Ward, Miss Constance", "Ward, Miss Dora", "Ward, Miss Edith"]
}

test "the directory can be sorted by occupation, and a second click turns it round" {
  tab = open_after(0)
  tab.click("Occupation")
  names = tab.texts(css(".directory td button"))
  expect names[..2] == ["Blount, Col. Hector", "Bunce, Mrs. Gwen"]
  expect names.last() == "Pike, Mrs. Hannah"
  tab.click("Occupation")
  expect tab.texts(css(".directory td button"))[0] == "Pike, Mrs. Hannah"
}

test "a name in the directory brings up that person's card and village" {
  tab = open_after(0)
  tab.click("Sprat, Mrs. Olive")
  expect tab.texts(css(".person-card h2")) == ["Mrs. Olive Sprat"]
  expect tab.texts(css(".house[aria-pressed=true]")) == ["Mrs. Sprat"]
}

test "once the week is over, the directory's names are no longer buttons" {
  tab = open_after(15)
  expect tab.is_visible("Sprat, Mrs. Olive") and tab.count(css(".directory td button")) == 0
}

fn entry_of(person: Person) -> Text {
  "{person.surname}, {person.title.label} {person.forename} {person.occupation()} {person.station.label}"
}

const by_name = Person.all.sorted_by(person => (person.surname, person.forename))

test "the directory gives everyone's own trade and village, by surname and then forename" {
  expect open_after(0).texts(css(".directory tbody tr")) == by_name.map(entry_of)
}

table unprinted_title(person: Person) -> Literal {
  :fell or :rudd => "Captain"
  :blount        => "Colonel"
  :crake         => "Doctor"
  :gale          => "Reverend"
  else           => ""
}

fn words_for(person: Person) -> Text {
  "{entry_of(person)} {unprinted_title(person)}".lower_ascii()
}

test "at each letter of any word in an entry or a title, a search finds just those who have it" {
  set_time_limit(120s)
  var typed = Set<Text>()
  for word in Person.all.map(words_for).join(" ").words() {
    for size in 1..=word.size { typed.add(word.first_bytes(size)) }
  }

  tab = open_after(0)
  for start in typed {
    _ = search_for(tab, start)
    expect tab.texts(css(".directory tbody tr"))
      == by_name.filter(person => words_for(person).contains(start)).map(entry_of)
  }
}
