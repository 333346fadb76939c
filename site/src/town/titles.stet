// What the books are called. Each subject has six kinds of title, and nine things to put in them.
import ../rules/catalog { Subject, Title, subject_of, titles_per_subject }

table patterns(subject: Subject) -> Str {
  :romance => "A Summer in *|Letters from *|Meet Me in *|The Last Train to *|Married in *|One Night in *"
  :cookery => "A Year of *|Simply *|Fifty Ways with *|In Praise of *|* for Supper|The Book of *"
  :history => "The Fall of *|The Rise of *|Daily Life in *|The Queens of *|The Road to *|Lost *"
  :nature  => "The Secret Life of *|A Field Guide to *|Among the *|* in Winter|Counting *|On *"
  :travel  => "Walking to *|Slow Boat to *|Lost in *|* by Bicycle|A Winter in *|Beyond *"
  :science => "A Short History of *|The Trouble with *|* Explained|Taming *|Six Lectures on *|Why *?"
  :mystery => "Death at the *|The * Affair|A Body in the *|The * Alibi|Poison at the *|The * Cipher"
  :poetry  => "Odes to *|Small Hours of *|Elegy for *|Forty Kinds of *|After *|Notes on *"
}

table topics(subject: Subject) -> Str {
  :romance => "Lisbon|Verona|Bath|Seville|Kyoto|Trieste|Havana|Bruges|Skye"
  :cookery => "Lemons|Noodles|Bread|Plums|Lentils|Dumplings|Figs|Leeks|Pies"
  :history => "Carthage|Byzantium|Mali|Angkor|Babylon|Venice|Nubia|Cusco|Mercia"
  :nature  => "Herons|Mosses|Otters|Moths|Oaks|Bees|Hares|Ferns|Swifts"
  :travel  => "Samarkand|Patagonia|Zanzibar|Lapland|Tasmania|Ladakh|Oman|Yukon|Sicily"
  :science => "Gravity|Light|Entropy|Chance|Infinity|Magnetism|Sleep|Time|Lightning"
  :mystery => "Vicarage|Lighthouse|Boathouse|Opera|Orangery|Abbey|Regatta|Bandstand|Library"
  :poetry  => "Rain|Salt|Snow|Smoke|Silence|Thunder|Ash|Daylight|Frost"
}

pub fn name_of(title: Title) -> Text {
  (subject, rank) = (subject_of(title), title % titles_per_subject)
  pattern = patterns(subject).split('|').list()[rank % 6]
  pattern.replace("*", topics(subject).split('|').list()[rank / 6])
}

expect name_of(0) == "A Summer in Lisbon" and name_of(431) == "Notes on Frost"
expect Set.of(List.filled_by(catalog.title_count, title => name_of(title))).size == 432
