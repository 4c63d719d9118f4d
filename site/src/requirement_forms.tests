import ./examples

test "saving a form untouched changes nothing, whatever stage its papers are at" {
  for client in examples.caseload(20_000).clients {
    var bundle = copy client.bundle
    for requirement in client.bundle.requirements {
      bundle.enter(RequirementForm(requirement).requirement())
    }

    expect bundle == client.bundle
  }
}

test "a paper with no name takes its requirement's" {
  paper = PaperForm { id: 0, wait: WaitEntry { count: 0 }, lifespan: :endless }
  entered = RequirementForm { id: 1, title: " Photos ", papers: [paper] }.requirement()
  expect entered.paper.terms == Terms { name: "Photos", wait: Wait { count: 0, unit: :weeks } }
}
