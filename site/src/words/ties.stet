// Who is tied to whom, in words.
import ../rules/favors { Favors }
import ../rules/people { Villager }

pub fn strings_of(favors: Favors, who: Villager) -> Text {
  owes = names(favors.strings.filter(favor => favor.debtor == who).map(favor => favor.holder))
  owed = names(favors.strings.filter(favor => favor.holder == who).map(favor => favor.debtor))
  match (owes.is_empty(), owed.is_empty()) {
    (true, true) => "No strings attached."
    (false, true) => "Owes {owes}."
    (true, false) => "Is owed by {owed}."
    (false, false) => "Owes {owes}. Is owed by {owed}."
  }
}

fn names(people: [Villager]) -> Text {
  Villager.all
    .filter(who => people.has(who))
    .map(who => {
      times = people.count(other => other == who)
      if times == 1 { "{who.title}" } else { "{who.title} ({times})" }
    })
    .join(", ")
}

test "both ends of a string know about it" {
  var favors = Favors()
  favors.pay(:bram, :wren)
  favors.pay(:bram, :gran)
  favors.pay(:bram, :wren)
  expect strings_of(favors, :bram) == "Owes Wren (2), Gran."
  expect strings_of(favors, :gran) == "Is owed by Bram."
  expect strings_of(favors, :pip) == "No strings attached."
}
