test "a saved yes keeps its company, and no other saved job has one" (sample: JobV1) {
  acme = CompanyKey("acme")
  yes = JobV1 { ..sample, status: :agreed("Pat"), company: acme }
  expect JobV2.upgrade(yes).companies_at_yes == [acme]
  expect JobV2.upgrade(JobV1 { ..yes, company: none }).companies_at_yes.is_empty()
  expect JobV2.upgrade(JobV1 { ..yes, status: :claimed }).companies_at_yes.is_empty()
}

test "a yes from before departments is in the unknown one, at each of its companies" (
  saved: JobV2,
) {
  positions = JobV3.upgrade(saved).positions_at_yes
  expect positions.map(it => it.company) == saved.companies_at_yes
  expect positions.all(it => it.department is :unknown)
}
