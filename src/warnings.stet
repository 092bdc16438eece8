// Finds the warnings that are due, and words them.
import time { Date }
import ./days { Day }
import ./period { Period }
import ./silences { Silence }
import ./site { Site }
import ./site_days { closed_dates, dates_all_closed }
import ./unused

// Those about the whole log come first, and then each site's. `dates` has the dates with an event
// at any site.
pub fn find(sites: [Site], dates: [Date], chosen: Period, calendar: [Day]) -> List<Text> {
  proved require period.are_in_order(dates), days.are_consecutive(calendar)

  var found = List<Text>()
  for silence in silences.of_whole_log(chosen, dates, dates_all_closed(sites, calendar)) {
    found.push(about_silent_log(silence))
  }

  for site in sites {
    for silence in silences.of_site(chosen, site.event_dates, dates, closed_dates(site, calendar)) {
      found.push(about_silent_site(site.name, silence))
    }

    suspects = unused.suspects(site, calendar)
    if not suspects.is_empty() { found.push(about_unused(site.name, suspects)) }
  }

  found
}

fn about_silent_log(silence: Silence) -> Text {
  match silence {
    :between(gap) => "no site has an event between {gap.first} and {gap.last}, "
      + "and those days count (see --from and --to)"
    :after_last_event(end) =>
      "the log's last event is on {end}, and the period's days after it count (see --to)"
  }
}

fn about_silent_site(name: Str, silence: Silence) -> Text {
  match silence {
    :between(gap) =>
      "site {name} has no event between {gap.first} and {gap.last}, and those days count"
    :after_last_event(end) => "site {name} has no event after {end}, and those days count"
  }
}

fn about_unused(name: Str, compartments: [Text]) -> Text {
  "site {name} has compartments that may be out of service: {compartments.join(", ")}"
}
