fn plan_of(names: [Str]) -> Plan { Plan(names.map(name => (name, LaneMask([])))) }

test "each register has its own mask, and case matters" {
  plan = Plan([("v1", LaneMask([2])), ("V1", LaneMask([1, 0])), ("acc", LaneMask([]))])
  expect plan.mask_for("v1") == LaneMask([2])
  expect plan.mask_for("V1") == LaneMask([0, 1])
  expect plan.mask_for("acc") == LaneMask([])
  expect plan.mask_for(each("v", "v12", "ACC", "")) is none
  expect Plan([]).mask_for("v1") is none
}

test "a plan is rejected at its first bad or repeated name" {
  expect plan_of(["v1", "V1", "v1"]) fails :repeated_name(2)
  expect plan_of(["v1", "v 2"]) fails :bad_name(1)
  expect plan_of(["v1", "v1", "v 2"]) fails :repeated_name(1)
  expect plan_of(["v1", "v 2", "v 2", "v1"]) fails :bad_name(1)
}

test "a name is 1 to 16 ASCII letters, digits or underscores" {
  expect plan_of([each("", "abcdefghijklmnopq", "é", "v١")]) fails :bad_name(0)
  expect plan_of(["abcdefghijklmnop", "7", "_"]) succeeds

  allowed = "abcdefghijklmnopqrstuvwxyzABCDEFGHIJKLMNOPQRSTUVWXYZ0123456789_"
  for byte in 0..128 {
    name = "v{Char(u8(byte))}"
    if allowed.has(u8(byte)) {
      expect plan_of([name]) succeeds
    } else {
      expect plan_of([name]) fails :bad_name(0)
    }
  }
}

test "the messages name the place" (place: Int) {
  expect "{BadPlan.bad_name(place)}"
    == "bad name at place {place}: expected 1 to 16 ASCII letters, digits or underscores"
  expect "{BadPlan.repeated_name(place)}" == "repeated name at place {place}"
}
