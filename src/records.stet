// Checks the rows of the planner's files, and gathers them into sites.
import csv
import time
import unicode
import zone
import ./days
import ./occupancy { Compartment }
import ./site { Site, none_is_before }
import ./spans { Span, are_apart, covers }
import ./stays { Event }
import ./timestamps

pub data CompartmentRow { site: Text, compartment: Text, size: Text }
pub CompartmentRow is csv.Csv

pub data EventRow { time: Text, site: Text, compartment: Text, event: Text, parcel_size: Text? }
pub EventRow is csv.Csv

pub data OutageRow { site: Text, compartment: Text, from: Text, to: Text }
pub OutageRow is csv.Csv

// Why a file can't be used, and the line that shows it.
pub data Rejection { line: Int, message: Text }

type CompartmentLog {
  size: Size,
  deposits: List<Event> = [],
  pickups: List<Event> = [],
  outages: List<Span> = [],  // from the rows that name it
}

type SiteLog {
  compartments: Map<Text, CompartmentLog> = Map(),
  deposits: List<List<Moment>>,
  first_event: Moment? = none,
  dates: Set<time.Date> = Set(),  // the local dates that have an event
  site_outages: List<Span> = [],  // from the rows that name it, but no compartment
}
  claim none_is_before(@deposits, @first_event)
  claim every times in @deposits {
    every moment in times { has_deposit_at(@compartments, moment) }
  }

spec fn has_deposit_at(compartments: Map<Text, CompartmentLog>, moment: Moment) -> Bool {
  any _, compartment in compartments {
    any event in compartment.deposits { event.time == moment }
  }
}

fn SiteLog.note_event(edit self, moment: Moment) {
  @first_event = min(@first_event else moment, moment)
}

fn SiteLog.note_deposit(edit self, size: Size, moment: Moment) {
  proved require has_deposit_at(@compartments, moment)

  @note_event(moment)
  @deposits[size].push(moment)
}

pub type Records {
  size_names: List<Text>,  // smallest first
  local: zone.Zone,
  sites: Map<Text, SiteLog> = Map(),
  network_outages: List<Span> = [],  // from the rows that name no site
}

pub fn Records.new(take size_names: List<Text>, take local: zone.Zone) -> Records {
  Records { size_names, local }
}

pub fn Records.add_compartment(edit self, row: CompartmentRow, line: Int) {
  if row.site.is_empty() or row.compartment.is_empty() {
    fail Rejection { line, message: "the site and the compartment both need a name" }
  }

  size = @size_named(row.size, line)
  edit site =
    @sites.get_or_insert(row.site, SiteLog { deposits: List.filled(@size_names.size, []) })
  if site.compartments.has(row.compartment) {
    fail Rejection { line, message: "{describe(row.site, row.compartment)} is listed twice" }
  }

  site.compartments[row.compartment] = CompartmentLog { size }
}

pub fn Records.add_outage(edit self, row: OutageRow, line: Int) {
  from = timestamps.outage_start(row.from, @local) else fail unreadable(row.from, line)
  to = timestamps.outage_end(row.to, @local) else fail unreadable(row.to, line)
  if to <= from {
    fail Rejection { line, message: "the outage doesn't end after it begins" }
  }

  // Many exports write the end of a day as 23:59 or 23:59:59.
  outage = Span { from, to: days.round_up_last_minute(to, @local) }
  if row.site.is_empty() {
    if not row.compartment.is_empty() {
      fail Rejection { line, message: "compartment \"{row.compartment}\" needs a site" }
    }

    @network_outages.push(outage)
    return
  }

  edit site = @sites.get(row.site)
    else fail Rejection { line, message: "site \"{row.site}\" isn't in the compartments file" }
  if row.compartment.is_empty() {
    site.site_outages.push(outage)
    return
  }

  edit compartment =
    site.compartments.get(row.compartment) else fail unlisted(row.site, row.compartment, line)
  compartment.outages.push(outage)
}

pub fn Records.add_event(edit self, row: EventRow, line: Int) {
  (moment, date) = timestamps.moment_and_date(row.time, @local) else fail Rejection {
    line,
    message: "\"{row.time}\" isn't a date and time, such as 2026-03-02T14:05:00Z",
  }

  stated_size = if row.parcel_size is some(name) { some(@size_named(name, line)) } else { none }
  edit site = @sites.get(row.site) else fail unlisted(row.site, row.compartment, line)
  edit compartment =
    site.compartments.get(row.compartment) else fail unlisted(row.site, row.compartment, line)
  parcel_size = stated_size else compartment.size
  if parcel_size > compartment.size {
    fail Rejection {
      line,
      message: "the parcel is too large for {describe(row.site, row.compartment)}",
    }
  }

  if row.event.equals_no_case_ascii("deposit") {
    compartment.deposits.push(Event { time: moment, line })
    site.note_deposit(parcel_size, moment)
  } else if row.event.equals_no_case_ascii("pickup") {
    compartment.pickups.push(Event { time: moment, line })
    site.note_event(moment)
  } else {
    fail Rejection { line, message: "the event is \"{row.event}\", and not deposit or pickup" }
  }

  site.dates.add(date)
}

pub fn Records.event_dates(self) -> List<time.Date> {
  var dates = Set<time.Date>()
  for _, site in @sites { dates.add_all(site.dates) }
  dates.keys().sorted()
}

// Rebuilds each compartment's history. The sites come out in order of name.
pub fn Records.into_sites(take self) -> List<Site> {
  var sites = List<Site>()
  for name, edit log in @sites { sites.push(log.rebuild(name, @network_outages)) }
  sites.sort_by(site => site.name[..])
  sites
}

fn SiteLog.rebuild(edit self, name: Str, network_outages: [Span]) -> Site {
  // Any mix of rows can close a site, and nothing else does.
  claim if succeeds {
    every moment: Moment {
      covers(result.closures, moment)
        == (covers(network_outages, moment)
          or occupancy.are_all_out(result.compartments, old @site_outages, moment))
    }
  }

  // From here on, an outage of the network is one of each site's.
  site_outages = spans.union(@site_outages, network_outages)
  spec logged = @compartments
  deposits = replace(edit @deposits, [])
  var compartments = List<Compartment>()
  for label, edit compartment in @compartments {
    invariant every other, log in logged {
      if not _rest.has(other) {
        every event in log.deposits {
          not occupancy.are_all_out(compartments, site_outages, event.time)
        }
      }
    }

    compartments.push(compartment.rebuild(name, label, site_outages))
  }

  Site(name, compartments, deposits, @first_event, @dates.keys(), site_outages)
}

// Uses up the events, to free their memory.
fn CompartmentLog.rebuild(edit self, site: Str, label: Str, site_outages: [Span]) -> Compartment {
  proved require are_apart(site_outages)

  // The compartment keeps its size, and none of its events is dropped.
  claim if succeeds {
    result.size == old @size
      and (every event in old @deposits {
        any stay in result.stays { stay.from == event.time }
      })
      and every event in old @pickups {
        any stay in result.stays { stay.to == event.time }
      }
  }

  // It keeps its name too, and is unused only if it had no event.
  claim if succeeds {
    result.name == label and result.is_unused() == (old @deposits.size + old @pickups.size == 0)
  }

  // It keeps its outages, and no parcel went in while it was out of service.
  claim if succeeds {
    every moment: Moment {
      covers(result.outages, moment) == covers(old @outages, moment)
    }
  }

  claim if succeeds {
    every event in old @deposits {
      not covers(site_outages, event.time) and not covers(old @outages, event.time)
    }
  }

  var deposits = replace(edit @deposits, []), pickups = replace(edit @pickups, [])
  deposits.sort_by(event => event.time)
  pickups.sort_by(event => event.time)
  outages = spans.merge(@outages)
  if deposits.first_where(event => is_out(outages, site_outages, event.time)) is some(event) {
    fail Rejection {
      line: event.line,
      message: "this deposit is into {describe(site, label)}, which is out of service",
    }
  }

  held = stays.pair(deposits, pickups) catch conflict {
    fail match conflict {
      :two_parcels(event) => Rejection {
        line: event.line,
        message: "this deposit puts two parcels in {describe(site, label)}",
      }
      :nothing_to_pick_up(event) => Rejection {
        line: event.line,
        message: "this pickup is from {describe(site, label)}, which is empty",
      }
    }
  }

  Compartment(label, @size, held, outages)
}

fn is_out(outages: [Span], site_outages: [Span], moment: Moment) -> Bool {
  proved require are_apart(outages), are_apart(site_outages)
  claim result == (covers(outages, moment) or covers(site_outages, moment))

  spans.find(outages, moment) is not none or spans.find(site_outages, moment) is not none
}

fn Records.size_named(self, name: Str, line: Int) -> Size {
  @size_names.find_where(known => unicode.equals_no_case(known, name)) else fail Rejection {
    line,
    message: "the size \"{name}\" isn't one of {@size_names.join(",")} (see --sizes)",
  }
}

fn unreadable(text: Str, line: Int) -> Rejection {
  Rejection {
    line,
    message: "\"{text}\" isn't a date or a time, such as 2026-03-02 or 2026-03-02T14:05:00Z",
  }
}

fn unlisted(site: Str, compartment: Str, line: Int) -> Rejection {
  Rejection { line, message: "{describe(site, compartment)} isn't in the compartments file" }
}

fn describe(site: Str, compartment: Str) -> Text { "compartment \"{compartment}\" at \"{site}\"" }
