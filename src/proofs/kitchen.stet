// A lapse stays reported as findings are joined, merged and set aside, and what holds of the placed
// parts holds of the entered numbers.
part of kitchen

spec fn keeps(before: [Finding], after: [Finding]) -> Bool {
  every finding in before {
    reports(after, finding.rule, finding.subject, opposite_of(finding))
  }
}

proof fn reports_are_kept(before: [Finding], after: [Finding]) {
  require keeps(before, after)
  claim every rule: Rule, subject: Part, other: Text? {
    not reports(before, rule, subject, other) or reports(after, rule, subject, other)
  }
}

proof fn knocks_are_kept(before: [Finding], after: [Finding], layout: Layout) {
  require keeps(before, after), reports_every_knock(before, layout)
  claim reports_every_knock(after, layout)
}

proof fn guidelines_are_kept(before: [Finding], after: [Finding], plan: Plan, layout: Layout) {
  require keeps(before, after), reports_every_guideline(before, plan, layout)
  claim reports_every_guideline(after, plan, layout)

  reports_are_kept(before, after)
}

proof fn still_reported(before: [Finding], after: [Finding], plan: Plan, layout: Layout) {
  require keeps(before, after), reports_every_lapse(before, plan, layout)
  claim reports_every_lapse(after, plan, layout)

  knocks_are_kept(before, after, layout)
  guidelines_are_kept(before, after, plan, layout)
}

proof fn lists_the_same(all: [Finding], listed: [Finding], plan: Plan, layout: Layout) {
  require reports_every_lapse(all, plan, layout),
    every finding in all { is_real(finding, plan, layout) }
  require every finding in all { listed.has(finding) }
  require every finding in listed { all.has(finding) }
  claim lists_what_is_wrong(listed, plan, layout)

  still_reported(all, listed, plan, layout)
  prove every finding in listed { is_real(finding, plan, layout) } by {
    if all.find(finding) is some(at) {
      prove is_real(all[at], plan, layout) and identical(all[at], finding)
    }
  }
}

proof fn boards_leave_room(layout: Layout, appliance: Appliance, frame: Frame, casing: Casing) {
  spec body = appliance_spot(appliance, casing.spot)
  spec outer = casing.spot
  spec panel = casing.cabinet.panel

  require has_built_in(layout, appliance, frame, casing), every_appliance_fits(layout)

  claim if must_fit(appliance, body, casing) {
    outer.left + panel <= body.left
      and body.right <= outer.right - panel
      and (body.bottom <= outer.bottom or body.bottom >= outer.bottom + panel)
      and (body.top >= outer.top or body.top <= outer.top - panel)
  }
}

proof fn box_leaves_room(
  layout: Layout,
  appliance: Appliance,
  frame: Frame,
  casing: Casing,
  front: Front,
  drawer: Drawer,
) {
  spec body = appliance_spot(appliance, casing.spot)
  spec box = box_spot(front, drawer, casing.spot)

  require has_built_in(layout, appliance, frame, casing)
  require every_appliance_fits(layout), has_every_clearance(layout)
  require casing.cabinet.fronts.has(front), front.opens == :drawer(drawer)
  require appliance.name != casing.cabinet.name

  claim not spots_meet(body, box)
  claim every clearance in appliance.clearances { not spots_meet(air_space(clearance, body), box) }
}
