expect may_read(each(Role.member, Role.admin, Role.owner), false, false)
expect may_read(each(Role.guest, Role.member, Role.admin, Role.owner), each(true, false), true)
expect not may_read(:former, each(true, false), each(true, false))
