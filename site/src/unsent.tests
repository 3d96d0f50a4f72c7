test "only the server's own verdict on a sighting counts as a refusal" {
  cases: List<(Int, Text, Text?)> = [
    (400, `{"kind":"invalid","message":"Choose one.","field":"species_id"}`, "Choose one."),
    (403, `{"kind":"forbidden","message":"Only rangers."}`, "Only rangers."),
    (500, `{"error":"it failed"}`, calls.refusal(:failed).message),
    (401, `{"kind":"signed_out","message":"Please sign in."}`, none),
    (400, `{"kind":"out_of_date","message":"Please reload it."}`, none),
    (429, `{"error":"too many requests"}`, none),
    (503, `{"kind":"unreachable","message":"The disk is full."}`, none),
    (403, "<h1>Forbidden</h1>", none),
    (500, "<h1>Internal Server Error</h1>", none),
  ]

  for (status, reply, reason) in cases {
    expect refusal_in(CallError { kind: :failed, message: "", status, reply }) == reason
  }

  expect refusal_in(calls.refusal(:uncertain)) is none
}
