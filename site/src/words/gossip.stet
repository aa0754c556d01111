// What is said about each incident, and by the one that it happened to.
import ./amounts { amount }
import ../rules/calendar { is_hard_winter }
import ../rules/happenings { Happening, Incident }

pub fn news(happening: Happening) -> Text {
  (name, their) = (happening.who.title, happening.who.their)
  (eggs, buttons) = (amount(happening.count, :egg), amount(happening.count, :button))
  frost = if is_hard_winter(happening.day) { "A cruel frost!" } else { "First frost!" }
  total = happening.count + happening.elsewhere
  others = if happening.elsewhere > 0 {
    " The neighbors lose {happening.elsewhere} more."
  } else {
    ""
  }

  match happening.incident {
    :spoiled => "Something smells. {name} has to throw out {eggs}.{others}"
    :hatched => "{name} is about to crack an egg, when it hatches."
    :fox => "The fox makes off with one of {name}'s hens."
    :tripped => "{name} trips over a favor, and breaks {eggs}."
    :cake => "{name} has promised to bake the wedding cake."
    :sniffles => "{name} has the sniffles, and only eggnog will do."
    :bare_cupboard => "{name}'s cupboard is bare, with no eggs and no oats for supper."
    :turning =>
      "{name} has kept too many eggs too long, and has to throw out {happening.count}.{others}"
    :glut => "{name}'s basket is overflowing, with {eggs} in it."
    :heat => "It's scorching, and {name} has {eggs} that won't keep."
    :lent_hen => "You lend {name} a hen, who lays {eggs} on the spot."
    :frost => "{frost} {name} sews {buttons} on {their} coat, and the village sews {total} in all."
    :magpie => "A magpie steals {buttons} from {name}, and drops them down a neighbor's chimney."
    :thaw => "It thaws! Everyone unpicks their coat, and {name} pockets {buttons}."
    :wager => "{name} wins {buttons} on the snail race."
    :gift => "Pip dips into her jar for the poorest stockings. {name} finds {buttons}."
    :snipped => "Snip! {name}'s coat drops {buttons} into {their} pocket."
    :leak => "{name}'s roof springs a leak, right over the bed."
    :goat => "A goat gets into {name}'s washing."
    :ripe => "{name}'s wheat all ripens on the same morning."
    :snowed_in => "{name}'s woodpile is buried in snow."
    :shivering => "Snip! {name}'s coat loses {buttons}, and flaps open in the cold."
    :tangled => "{name} is holding {happening.count} strings, and gets in a tangle."
    :idle => "{name} has nothing at all to do today."
  }
}

// What they cry when it happens, and then what they make up their mind to do.
pub table lines(incident: Incident) -> (Str, Str) {
  :spoiled       => ("Pee-yew!", "I must have fresh eggs.")
  :hatched       => ("My breakfast!", "I need eggs that keep still.")
  :fox           => ("Come back here!", "Now I'll have to buy my eggs.")
  :tripped       => ("Whoops!", "I need eggs with the insides in.")
  :cake          => ("Five tiers?!", "I need eggs, at any price.")
  :sniffles      => ("Achoo!", "I deed sub eggs.")
  :bare_cupboard => ("Not a crumb!", "I need an egg for my supper.")
  :turning       => ("What a pong!", "I must sell the rest before they turn.")
  :glut          => ("Not another one!", "These eggs have got to go.")
  :heat          => ("They're cooking!", "Eggs! Cheap eggs! Quickly!")
  :lent_hen      => ("For me?", "I'd better sell some eggs.")
  :frost         => ("Brrr!", "I need buttons for my pocket.")
  :magpie        => ("Stop, thief!", "I need more buttons.")
  :thaw          => ("Spring at last!", "Buttons are for spending!")
  :wager         => ("Go on, Gerald!", "Easy come, easy go.")
  :gift          => ("Bless that child!", "I'll treat myself.")
  :snipped       => ("Hey!", "Loose buttons? I may as well spend them.")
  :leak          => ("Drip. Drip. Drip.", "I need a favor, and a ladder.")
  :goat          => ("Not my socks!", "I need a favor from someone brave.")
  :ripe          => ("All of it?", "I need a favor by tonight.")
  :snowed_in     => ("Where's it gone?", "I need a favor, and a shovel.")
  :shivering     => ("C-c-cold!", "I need a favor, and a fireside.")
  :tangled       => ("Mmmf!", "I've got to be rid of a favor.")
  :idle          => ("Ho hum.", "I'd do anyone a favor, cheap.")
}
