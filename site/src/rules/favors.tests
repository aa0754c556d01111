test "a favor is tied, passed on, and untied when it comes home" {
  var favors = Favors()
  favors.pay(:bram, :wren)
  expect favors.strings == [Favor { debtor: :bram, holder: :wren }]
  favors.pay(:wren, :gran)
  expect favors.strings == [Favor { debtor: :bram, holder: :gran }]
  favors.pay(:gran, :bram)
  expect favors.strings.is_empty()
}

test "calling in favors leaves other people's strings alone" {
  var favors = Favors()
  favors.pay(:bram, :wren)
  favors.pay(:alder, :gran)
  favors.pay(:odile, :wren)
  expect favors.call_in(:wren).map(favor => favor.debtor) == [:bram, :odile]
  expect favors.strings == [Favor { debtor: :alder, holder: :gran }]
}
