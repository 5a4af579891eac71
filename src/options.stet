// Refuses a request that has an option that its route doesn't take, before the route runs. The
// library ignores unknown names everywhere but in a body that's read as a record.
import error
import json
import multipart
import url
import server/http { Arrived, OrderSteps, Request, Response }

// `record` is read and checked by the library. `fields` are read by hand, from JSON or a form.
type Body = nothing | record | fields(List<Text>)

// A route takes nothing unless it's listed in these two.
table query_of(route: Str) -> List<Text> {
  "GET /models/:id/batches"         => ["after"]
  "GET /models/:id/reliability.csv" => ["fit"]
  else                              => []
}

table body_of(route: Str) -> Body {
  "POST /join"                 => :fields(["name", "password"])
  "POST /login"                => :fields(["name", "password"])
  "DELETE /me"                 => :fields(["password"])
  "POST /keys"                 => :fields(["label", "password"])
  "POST /models"               => :record
  "POST /models/:id/batches"   => :record
  "POST /models/:id/calibrate" => :record
  "PUT /models/:id/floor"      => :record
  "PUT /models/:id/pin"        => :record
  else                         => :nothing
}

// A route that raises this has to take a `record`, since its body can't be read here.
pub const usual_max_body = 65_536

// The usual order of refusals, and then ours. A health check doesn't come through it.
pub data Strict {}

pub Strict is http.Order<Text> {
  fn answer(self, edit arrived: Arrived<Text>, steps: OrderSteps<Text>) -> Response {
    arrived.require_path()
    found = arrived.require_route()
    arrived.require_caller()

    method = if found.method == "HEAD" { "GET" } else { found.method }
    route = "{method} {arrived.pattern(found)}"
    refuse_unknown(names_in_form(arrived.request().target().cut('?').1 else ""), query_of(route))
    match body_of(route) {
      :nothing => {
        arrived.read_body(steps, usual_max_body) catch error.Error { status: 413, .. } {
          fail takes_no_body()
        }

        if not arrived.body().is_empty() {
          refuse_unknown(names_in_object(arrived.body()) else fail takes_no_body(), [])
        }
      }
      :fields(taken) => {
        arrived.read_body(steps, usual_max_body)
        refuse_unknown(names_in_body(arrived.request(), arrived.body()), taken)
      }
      :record => {}
    }

    arrived.run(steps, found)
  }
}

fn refuse_unknown(sent: [Text], taken: [Text]) {
  if sent.first_where(name => not taken.has(name)) is some(unknown) {
    fail error.with_field(error.bad_request("isn't a known field", code: "unknown_name"), unknown)
  }
}

fn takes_no_body() -> error.Error { error.bad_request("this route takes no body") }

fn names_in_body(request: Request, body: [u8]) -> List<Text> {
  content_type = request.header("content-type") else ""
  if multipart.is_form(content_type) {
    multipart.read_fields(content_type, body).map(field => copy field.0)
  } else if body.trim_start().starts_with("\{") {
    names_in_object(body) else fail error.bad_request("must be JSON")
  } else {
    names_in_form(body.utf8_lossy())
  }
}

fn names_in_form(form: Str) -> List<Text> { url.parse_query(form).map(param => copy param.name) }

// Returns none if it isn't a JSON object.
fn names_in_object(body: [u8]) -> List<Text>? {
  fields = json.decode<Map<Text, json.RawJson>>(body) catch _ { return none }
  fields.keys()
}
