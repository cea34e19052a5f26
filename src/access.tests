import system
import server/scenarios { anonymous }
import ./scenes { client, token_of, with_server }

// Each route, and who may call it.
const routes: List<(Text, Text, List<Text>)> = [
  ("GET", "/budget", ["owner"]),
  ("POST", "/clock/confirm", ["owner"]),
  ("GET", "/connection", ["owner"]),
  ("PUT", "/connection", ["owner"]),
  ("GET", "/plan", ["owner"]),
  ("GET", "/transfers", ["owner", "script"]),
  ("POST", "/transfers", ["owner", "script"]),
  ("GET", "/transfers/1", ["owner", "script"]),
  ("POST", "/transfers/1/cancel", ["owner", "script"]),
  ("POST", "/transfers/1/progress", ["owner", "script"]),
  ("POST", "/usage", ["owner", "router"]),
]

test "each route lets in only those that it's for" with scenarios {
  with_server(() => {
    for (method, path, allowed) in routes {
      expect anonymous().call(method, path, "").status() == 401
      expect client("stranger").call(method, path, "").status() == 401
      for name in ["owner", "router", "script"] {
        status = client(name).call(method, path, "").status()
        expect status != 401 and (status != 403) == allowed.has(name)
      }
    }
  })
}

test "no two callers may share a token" with Env = system.FakeEnv.new() {
  names = ["OWNER", "ROUTER", "SCRIPT"]
  for name in names { Env.vars["{name}_TOKEN"] = token_of(name) }
  expect tokens_from_env() succeeds

  first = each(0..3)
  Env.vars["{names[first]}_TOKEN"] = token_of(names[(first + 1) % 3])
  expect tokens_from_env() fails _
}
