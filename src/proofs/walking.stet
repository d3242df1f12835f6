// One finding toward a side of an aisle is enough to report that side.
part of walking

spec fn is_to_side(finding: Finding, station: Station, side: Text, layout: Layout) -> Bool {
  finding.rule == :aisle
    and finding.subject == Part { item: station.name }
    and finding.other is some(other)
    and layout.side_of(other.item) == side
}

proof fn side_is_reported(findings: [Finding], station: Station, side: Text, layout: Layout) {
  require any finding in findings { is_to_side(finding, station, side, layout) }
  claim reports_side(findings, station, side, layout)
}
