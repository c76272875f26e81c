// Months that are named near a short date.
import ./checks { expect_month_flags, expect_settled }

test "a short date in prose may look back, and is flagged if its sentence has another month" {
  notes = """
    ## 12 Baisakh 2081 [AD=2024-04-24]
    बैठक १५ गते [AD=२०२४-०४-२७] हुनेछ।
    हामी ५ गते [AD=२०२४-०४-१७] आयौँ।
    मेला २८ गते हुनेछ।
    तालिम अर्को महिनाको १५ गते हुनेछ।
    भेला सावन १४ गते हुनेछ।
    अर्को बैठक असार १० गते [AD=२०२४-०६-२४] बसेपछि टोली १५ गते फर्कनेछ।
    ## 13 Baisakh 2081 [AD=2024-04-25]
    """
  expect_month_flags(notes, 4)
}

test "another month is seen anywhere in the sentence, or in a heading of its own" {
  lines = each(
    "तालिम अर्को महिनाको\n@ हुनेछ।",
    "तालिम @ हुनेछ, दुई\r\nमहिनापछि।",
    "भेला **सावनको**\n@ हुनेछ।",
    "In Asar " + "and so on ".repeat(20) + "we meet @.",
    "## @: जेठको योजना",
    "# Jeth\n\n## @",
  )
  expect_month_flags("## 12 Baisakh 2081 [AD=2024-04-24]\n" + lines.replace("@", "१५ गते"), 1)
}

test "its own month, the other calendar or another sentence holds nothing up" {
  lines = each(
    "बैशाखको मेला @ हुनेछ।",
    "The rains of June come up on @.",
    "असारमा रोपाइँ छ। बैठक @ हुनेछ। अर्को महिना बिदा छ।",
    "- असारमा रोपाइँ\n- बैठक @\n\nजेठमा बिदा",
    "असारमा रोपाइँ\n@: बैठक",
  )
  expect_settled(
    "## 12 Baisakh 2081 [AD=2024-04-24]\n" + lines.replace("@", "१५ गते [AD=२०२४-०४-२७]")
  )
  expect_settled("28 Baisakh 2081 [AD=2024-05-10]: rain\nबैठक २ गते [AD=२०२४-०५-१५] हुनेछ")
  expect_settled("15 April 2024 [BS=2081-01-03]\nTue 16 [BS=2081-01-04]: we may march")
}
