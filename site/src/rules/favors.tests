test "a favor is tied, passed on, and untied when it comes home" {
  var favors = Favors()
  expect favors.pay(:bram, :wren) == :tied
  expect favors.strings == [Favor { debtor: :bram, holder: :wren }]
  expect favors.pay(:wren, :gran) == :passed_on(:bram)
  expect favors.strings == [Favor { debtor: :bram, holder: :gran }]
  expect favors.pay(:gran, :bram) == :untied
  expect favors.strings.is_empty()
}

test "calling in favors leaves other people's strings alone" {
  var favors = Favors()
  favors.pay(:bram, :wren)
  favors.pay(:alder, :gran)
  favors.pay(:odile, :wren)
  expect favors.call_in(:wren).map(favor => favor.debtor) == [:bram, :odile]
  expect favors.strings == [Favor { debtor: :alder, holder: :gran }]
}
