// Steps shared by the tests that run the real server on a simulated network, disk and clock. A
// scene begins on 2027-03-01, just after 09:00 UTC.
import json { Json }
import server/scenarios { Reply, TestClient, anonymous, as_user, day }
import ./examples { trees }
import ./main
import ./plain { class_names, counts }

pub fn with_server(scene: fn()) {
  scenarios.run(main.main, settings: ["ADMIN_NAME=admin", "ADMIN_PASSWORD=admin password"], scene)
}

pub fn restart_with_admin(name: Str) {
  scenarios.start(["ADMIN_NAME={name}", "ADMIN_PASSWORD={name} password"])
}

pub fn sign_up(name: Str) -> TestClient {
  as_user(name).with_login(anonymous().post("/join", "name={name}&password={name}+password", :form))
}

pub fn log_in(name: Str) -> TestClient {
  as_user(name)
    .with_login(anonymous().post("/login", "name={name}&password={name}+password", :form))
}

pub fn new_officer(name: Str) -> TestClient {
  officer = sign_up(name)
  expect log_in("admin").put("/officers/{name}", "").status() == 204
  officer
}

pub fn woodlot_form(name: Str, reserved: [Int; 5], years: Int? = none) -> Text {
  var reserve = json.object().put("trees", trees(reserved))
  if years is some(planned) { reserve = reserve.put("years", planned) }
  json.object().put("name", name).object("reserve", reserve).finish()
}

// Adds `max_survey_years` to a woodlot's form. The limit is given as JSON.
pub fn with_limit(form: Str, limit: Str) -> Text {
  "\{\"max_survey_years\":{limit},{form.trim_prefix("\{")}"
}

// Registers a woodlot, and returns its path. It has no reserve unless the test gives one.
pub fn new_woodlot(
  owner: TestClient,
  keeping: [Int; 5] = [0; 5],
  years: Int? = none,
  max_survey_years: Int? = none,
  name: Str = "Hill",
) -> Text {
  var form = woodlot_form(name, keeping, years)
  if max_survey_years is some(limit) { form = with_limit(form, "{limit}") }
  "/woodlots/{owner.post("/woodlots", form).text_at("id")}"
}

pub fn days_ago(days: Int) -> Text { "{Clock.now() - day * days}" }

// A survey's rates. By default no tree grows or dies. These have no bounds, so that a test can send
// a rate that's refused.
pub data ClassRate { growth_cm: F64 = 0.0, survival: F64 = 1.0 }

pub data Rates is Json {
  sapling: ClassRate = ClassRate {},
  small_pole: ClassRate = ClassRate {},
  large_pole: ClassRate = ClassRate {},
  small_sawlog: ClassRate = ClassRate {},
  large_sawlog: ClassRate = ClassRate {},
}

pub fn all_growing(growth_cm: F64) -> Rates {
  rate = ClassRate { growth_cm }
  Rates {
    sapling: rate,
    small_pole: rate,
    large_pole: rate,
    small_sawlog: rate,
    large_sawlog: rate,
  }
}

// A survey with so many trunks of each diameter in its one plot. On 1 ha, each stands for 10 trees.
pub fn trunks_form(
  trunks: [(Size, Str)],
  measured_at: Str = "now",
  rates: Rates = Rates {},
  new_saplings: Int = 0,
  area_ha: Int = 1,
) -> Text {
  diameters = trunks.flat_map(((count, cm)) => List<Text>.filled(count, cm)).join(",")
  """
    \{"measured_at":{json.quote(measured_at)},"area_ha":{area_ha},
    "plots":[\{"area_m2":1000,"diameters_cm":[{diameters}]}],"rates":{json.encode(rates)},
    "new_saplings_per_ha":{new_saplings}}
    """
}

// The same, with only small poles.
pub fn survey_form(
  poles: Size,
  measured_at: Str = "now",
  rates: Rates = Rates {},
  new_saplings: Int = 0,
) -> Text {
  trunks_form([(poles, "12.5")], measured_at, rates, new_saplings)
}

// A sale, or with a time, a felling. The counts go from saplings to large sawlogs, and a class with
// none is left out.
pub fn trees_form(counts: [Int; 5], felled_at: Str? = none) -> Text {
  var listed = json.object()
  for i, count in counts {
    if count != 0 { listed = listed.put(class_names[i], count) }
  }

  form = json.object().object("trees", listed)
  if felled_at is some(text) { form.put("felled_at", text).finish() } else { form.finish() }
}

pub fn send_cut(client: TestClient, lot: Str, sale_id: Str, felled_at: Str = "now") -> Reply {
  client.post("{lot}/sales/{sale_id}/cut", json.object().put("felled_at", felled_at).finish())
}

pub fn plant(client: TestClient, lot: Str, seedlings: Int, planted_at: Str = "now") -> Reply {
  form = json.object().put("seedlings", seedlings).put("planted_at", planted_at)
  client.post("{lot}/plantings", form.finish())
}

// One of the allowance reply's counts, such as "standing".
pub fn counted(client: TestClient, lot: Str, field: Str) -> [Int; 5] {
  reply = client.get("{lot}/allowance")
  counts(i => reply.int_at("{field}.{class_names[i]}"))
}
