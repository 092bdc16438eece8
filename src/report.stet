// Lays out the ranked sites.
import csv
import unicode
import ./estimate { Parcels }
import ./ranking { Standing }

const lower_bound_note = """
  >= marks a lower bound. Some days that filled had no days with room to be compared with, so
  nothing is counted as lost on them, and the true figure may be far higher.
  """

pub fn as_tables(ranked: [Standing], size_names: [Text], has_outages: Bool) -> Text {
  var text = "Sites ranked for extra columns of doors\n{ranking_table(ranked, size_names)}"
  text.add("\nDemand by size\n{size_table(ranked, size_names, has_outages)}")
  if ranked.any(standing => standing.total.is_lower_bound) { text.add("\n{lower_bound_note}\n") }
  text
}

fn ranking_table(ranked: [Standing], size_names: [Text]) -> Text {
  var rows: List<List<Text>> = [
    ["Rank", "Site", "Days", "Seen", "Lost", "Lost a week", "Worst size"],
  ]
  for index, standing in ranked {
    rows.push([
      "{index + 1}",
      standing.site.name,
      "{standing.site.days}",
      "{standing.total.seen}",
      figure(standing.total.lost, standing.total.is_lower_bound),
      figure(standing.lost_per_week, standing.total.is_lower_bound),
      advice(standing, size_names),
    ])
  }

  unicode.format_table(rows, [:right, :left, :right, :right, :right, :right, :left])
}

fn advice(standing: Standing, size_names: [Text]) -> Text {
  if standing.site.is_closed { return "closed" }
  if standing.site.days == 0 { return "no events" }
  if standing.always_filled { return "all (always filled)" }
  if standing.is_too_full { return "all (too full to estimate)" }
  size = standing.worst_size() else return "none"
  size_names[size]
}

fn size_table(ranked: [Standing], size_names: [Text], has_outages: Bool) -> Text {
  var rows: List<List<Text>> = [["Site", "Size", "Full days", "Seen", "Lost", "Demand"]]
  if has_outages { rows[0].push("Outage days") }
  for standing in ranked {
    for part in standing.site.sizes {
      var row: List<Text> = [
        standing.site.name,
        size_names[part.size],
        "{part.estimate.full_days}/{standing.site.days}",
        "{part.estimate.seen}",
        figure(part.estimate.lost, part.estimate.is_lower_bound),
        figure(part.estimate.demand(), part.estimate.is_lower_bound),
      ]

      if has_outages { row.push("{part.outage_days}") }
      rows.push(row)
    }
  }

  unicode.format_table(rows, [:left, :left, :right, :right, :right, :right, :right])
}

fn figure(parcels: Parcels, is_lower_bound: Bool) -> Text {
  if is_lower_bound { ">= {parcels}" } else { "{parcels}" }
}

// Has one row for each site and size, in the order of the ranking.
pub fn as_csv(ranked: [Standing], size_names: [Text], has_outages: Bool) -> Text {
  var writer = csv.Writer.for_people(',', line_ending: :lf)
  var header: List<Text> = [
    "rank", "site", "size", "days", "full_days", "seen", "lost", "demand", "kind",
  ]
  if has_outages { header.push("outage_days") }
  writer.write_row(header)
  for index, standing in ranked {
    for part in standing.site.sizes {
      var row: List<Text> = [
        "{index + 1}",
        standing.site.name,
        size_names[part.size],
        "{standing.site.days}",
        "{part.estimate.full_days}",
        "{part.estimate.seen}",
        "{part.estimate.lost}",
        "{part.estimate.demand()}",
        if part.estimate.is_lower_bound { "lower_bound" } else { "estimate" },
      ]

      if has_outages { row.push("{part.outage_days}") }
      writer.write_row(row)
    }
  }

  writer.take_text()
}
