// How an errand is told. Going out for a supper egg is the one kind that has words of its own.
import ../rules/happenings { Incident }

pub data Telling {
  // What they set out to get, or to part with.
  goods: Text,

  // What's said of them if no swap comes of it.
  in_vain: Text,

  // If they have to sell, what they say and what the host answers, in place of any haggling.
  plea: (Text, Text)? = none,
}

const for_supper = Telling {
  goods: "an egg",
  in_vain: "finds nobody with an egg to spare",
  plea: ("A favor for just one egg?", "Hard up? Go on, then."),
}

pub fn telling(incident: Incident) -> Telling {
  if incident == :bare_cupboard { return for_supper }
  Telling {
    goods: if incident.good == :favor { "a favor" } else { "{incident.good.name}s" },
    in_vain: "can't find a deal",
  }
}
