// What the tests of several modules share.
import ./family
import ./grid { Sheet, scan }

// Shows the people with their years and remarks, then the families with their marriage dates and
// children, and then the findings.
pub fn reading(rows: [Str]) -> Text {
  tree = family.recover(scan([Sheet { file: "a", text: rows.join("\n") }]))
  people = tree.people.map(person => {
    years = person.dates.map(written => "{written.date.year}")
    ([person.name] + years + person.remarks.map(remark => "<{remark}>")).join(" ")
  })

  families = tree.families.map(couple => {
    parents = couple.parents.map(parent => tree.people[parent].name).join("=")
    children = couple.children.map(child => tree.people[child].name)
    ([parents + ":"] + couple.dates.map(date => "<{date.text}>") + children).join(" ")
  })

  found = tree.findings.map(finding => "{finding.kind.name} {finding.place}")
  ([people.join(", ")] + families + found).join("; ")
}
