// When a sheet is wide enough and low enough to cover a member.

part of member

// Whether a sheet spans a member's whole width, at every offset that either can have, and reaches
// down at least as far.
internal spec fn spans(sheet: Member, member: Member) -> Bool {
  sheet.frame.x + sheet.frame.width >= member.frame.x + member.frame.width
    and sheet.frame.y + sheet.frame.height >= member.frame.y + member.frame.height
    and every sheet_x in sheet.range_x.min..=sheet.range_x.max {
      every member_x in member.range_x.min..=member.range_x.max {
        left_edge(sheet, sheet_x) <= left_edge(member, member_x)
      }
    }
}

spec fn left_edge(member: Member, offset: Int) -> Int {
  if member.kind is :sheet { member.frame.x - offset } else { member.frame.x }
}
