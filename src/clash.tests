test "an output's partial file has its name and a hash, and may have a number" {
  first = ".out.pam.b851533d30d56eef.saving~".bytes.list()
  expect partial_names("out.pam", each("", "in.fcp", ".dots.fcp.9845eabc984d033a-2.saving~"))
    == [first]

  numbered = ".out.pam.b851533d30d56eef-41.saving~".bytes.list()
  expect partial_names("out.pam", numbered) == [first, numbered]
}
