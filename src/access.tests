import server/scenarios { anonymous }
import ./scenes { client, with_server }

with scenarios

// Each route, and who may call it.
const routes: List<(Text, Text, List<Text>)> = [
  ("GET", "/budget", ["owner"]),
  ("GET", "/connection", ["owner"]),
  ("PUT", "/connection", ["owner"]),
  ("GET", "/plan", ["owner"]),
  ("GET", "/transfers", ["owner", "script"]),
  ("POST", "/transfers", ["owner", "script"]),
  ("GET", "/transfers/1", ["owner", "script"]),
  ("POST", "/transfers/1/cancel", ["owner", "script"]),
  ("POST", "/usage", ["owner", "router"]),
]

test "each route lets in only those that it's for" {
  with_server(() => {
    for (method, path, allowed) in routes {
      expect anonymous().call(method, path, "").status() == 401
      expect client("stranger").call(method, path, "").status() == 401
      for name in ["owner", "router", "script"] {
        status = client(name).call(method, path, "").status()
        expect status != 401 and (status != 403) == allowed.has(name)
      }
    }
  })
}
