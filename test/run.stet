// Checks the built server, with real sockets and files, on the largest woodlot that it accepts.
import exec
import json { Json }
import settings
import tasks
import unix
import web

data Login is Json { name: Text, password: Text }
data Joined is Json { token: Text }
data Saved is Json { id: Text }
data Verdict is Json { is_allowed: Bool }

const woodlot_form = `{"name":"Hill","reserve":{"years":50,"trees":`
  + `{"sapling":1,"small_pole":1,"large_pole":1,"small_sawlog":1,"large_sawlog":1}}}`

const password = "a long password"

// The largest survey, whose body is nearly 1 MiB. By default it's the oldest, and grows the
// fastest.
fn survey_form(
  plots: Size,
  trunks_in_each: Size,
  growth_cm: Int = 5,
  measured_at: Str = "2000-01-01T00:00:00Z",
) -> Text {
  diameters = List.filled(trunks_in_each, "9").join(",")
  plot = "\{\"area_m2\":{trunks_in_each / 10},\"diameters_cm\":[{diameters}]}"
  var rates = json.object()
  for class in ["sapling", "small_pole", "large_pole", "small_sawlog", "large_sawlog"] {
    rates = rates.object(class, json.object().put("growth_cm", growth_cm).put("survival", 1))
  }

  json.object()
    .put("measured_at", measured_at)
    .put("area_ha", 1_000)
    .put("new_saplings_per_ha", 10_000)
    .object("rates", rates)
    .raw_list("plots", List.filled(plots, plot))
    .finish()
}

// Starts the server, and waits until it says that it's ready.
fn start() -> exec.Child {
  program = settings.program("PROGRAM") else panic("PROGRAM isn't set")
  options = exec.Start {
    output: :pipe,
    error: :inherit,
    settings: [
      exec.EnvVar { name: "ADMIN_NAME", value: "admin" },
      exec.EnvVar { name: "ADMIN_PASSWORD", value: password },
    ],
    overrides: exec.any_environment(),
  }

  :started(server) = exec.start(program, options) else panic("the server didn't start")
  if Exec.stream(server, :output)?.next() is none { panic("the server didn't start") }
  server
}

fn main() {
  url = settings.url("URL") else panic("URL isn't set")
  var api = web.Client { site: web.site(url) }, server = start()
  token = api.post_json<Joined>("/login", json.encode(Login { name: "admin", password })).token
  api.auth = web.bearer_from_secret(copy token, url)
  id = api.post_json<Saved>("/woodlots", woodlot_form).id
  for form in [survey_form(1, 520_000), survey_form(20_000, 10)] {
    survey = json.decode<Saved>(
      api.post("/woodlots/{id}/surveys", :bytes("application/json", copy form.bytes)).body
    )
    _ = api.get("/woodlots/{id}/surveys/{survey.id}")
  }

  // With the sale, these fill the owner's quota.
  _ = tasks.map_index(
    33,
    _ => for _ in 0..303 {
      _ = api.post_json<Saved>(
        "/woodlots/{id}/fellings",
        `{"trees":{"large_sawlog":1},"felled_at":"now"}`,
      )
    },
  )

  // These fill her quota of plantings, with the most seedlings, over 25 years.
  _ = tasks.map_index(
    25,
    year => for _ in 0..400 {
      form =
        json.object().put("seedlings", 1_000_000).put("planted_at", "{2000 + year}-06-01T00:00:00Z")
      _ = api.post_json<Saved>("/woodlots/{id}/plantings", form.finish())
    },
  )

  _ = api.get("/woodlots/{id}/plantings?limit=200")
  sale = api.post_json<Saved>("/woodlots/{id}/sales", `{"trees":{"large_sawlog":100000000}}`)
  _ = api.post_json<Saved>("/woodlots/{id}/sales/{sale.id}/cut", `{"felled_at":"now"}`)
  verdict =
    api.post_json<Verdict>("/woodlots/{id}/test-offer", `{"trees":{"small_pole":10000000000}}`)
  if verdict.is_allowed { panic("poles that aren't there were allowed") }
  _ = api.get("/woodlots/{id}/allowance")
  projection = api.get("/woodlots/{id}/projection").body

  // It's all really on the disk.
  _ = exec.stop(server, :kill, 0s)
  server = start()
  if api.get("/woodlots/{id}/projection").body != projection { panic("something was lost") }

  // Where nothing grows, every year's seedlings are kept apart to the end of the projection.
  still = survey_form(1, 520_000, growth_cm: 0)
  _ = api.post("/woodlots/{id}/surveys", :bytes("application/json", copy still.bytes))
  _ = api.post_json<Verdict>("/woodlots/{id}/test-offer", `{"trees":{"small_pole":1}}`)
  _ = api.get("/woodlots/{id}/projection")

  // With a limit of a year, those surveys are too old.
  limited = woodlot_form.replace(`"name"`, `"max_survey_years":1,"name"`)
  _ = api.request("/woodlots/{id}", web.Request {
    method: "PUT",
    body: :bytes("application/json", copy limited.bytes),
  })

  :response(refused) = api.send("/woodlots/{id}/allowance", web.Request {}) else panic("no reply")
  if refused.status != 409 or not refused.body.contains("too old on 2001-01-01") {
    panic("a survey that's too old was used")
  }

  // A new survey has every record before it, and then the sale is found to have been cut later.
  new_survey = survey_form(1, 520_000, measured_at: "now")
  _ = api.post("/woodlots/{id}/surveys", :bytes("application/json", copy new_survey.bytes))
  _ = api.post_json<Saved>("/woodlots/{id}/sales/{sale.id}/cut", `{"felled_at":"now"}`)
  _ = api.get("/woodlots/{id}/allowance")

  // Her password deletes the full account.
  _ = api.request("/me", web.Request {
    method: "DELETE",
    body: :bytes("application/json", copy json.object().put("password", password).finish().bytes),
  })

  // On Windows, :term is a kill.
  stopped = exec.stop(server, :term, 10s)
  if stopped is not :exited(0) and Process.system() is not :windows {
    panic("the server didn't stop cleanly")
  }
}
