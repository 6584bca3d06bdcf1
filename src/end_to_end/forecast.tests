// The report that `forecast` prints, and when it gives none.
import server/scenarios { CommandResult, run_command }
import ../main {
  february, forecast_on, january_again, pooled_options, roomy_row, seasonal, steady,
  with_old_and_withheld_surveys, with_pooled_surveys, with_surveys, write_recording,
}

const two_surveys = """
  Surveys        2027-01-04: 22 fish, 3.341 kg (95% interval 3.065 to 3.641)
                 2027-02-01: 24 fish, 3.926 kg (95% interval 3.675 to 4.194)

  """

const too_few_fish = "is withheld: fewer than 20 fish were measured (--min-fish)"

test "forecast prints the whole report" with scenarios {
  expected = """
    Surveys        2027-01-04: 22 fish, 3.341 kg (95% interval 3.065 to 3.641)
                   2027-02-01: 24 fish, 3.926 kg (95% interval 3.675 to 4.194)

    Forecast       2027-03-01, from 2 surveys
    Mean weight    4.576 kg (95% interval 3.975 to 5.267)
    Biomass        4,576 kg (95% interval 3,975 to 5,267)
    Uncertainty    sampling 13.9%, curve 2.4%, calibration not included

    Size class     Share   Fish
    under 3 kg      0.0%      0
    3 to 4 kg      22.4%    224
    4 to 5 kg      56.1%    561
    5 kg and over  21.5%    215
    Stock                 1,000

    """
  with_surveys("2027-01-04,jan 2027-02-01,feb", () => {
    expect forecast_on("2027-03-01") == CommandResult { stdout: expected }
  })
}

test "recordings are found beside their list, and pooled by date" with scenarios {
  expected = """
    Surveys        2027-12-20: 21 fish, 3.402 kg (95% interval 3.117 to 3.713)
                   2028-01-17: 22 fish, 3.823 kg (95% interval 3.555 to 4.111)
                   2028-02-21: 23 fish, 4.138 kg (95% interval 3.846 to 4.453)

    Forecast       2028-04-10, from 3 surveys
    Mean weight    4.763 kg (95% interval 4.221 to 5.375)
    Biomass        7,149 kg (95% interval 6,336 to 8,068)
    Uncertainty    sampling 11.5%, curve 2.4%, calibration 2.9%

    Size class     Share   Fish
    under 4 kg     11.7%    176
    4 to 4.5 kg    23.4%    351
    4.5 to 5 kg    26.0%    390
    5 to 6 kg      36.3%    545
    6 kg and over   2.6%     39
    Stock                 1,501

    """
  with_pooled_surveys(() => {
    expect run_command("forecast pen/surveys --on 2028-04-10 {pooled_options}")
      == CommandResult { stdout: expected }
  })
}

test "old and withheld surveys are listed, and left out of the forecast" with scenarios {
  expected = """
    Surveys        2027-03-02: 20 fish, 3.103 kg (95% interval 2.857 to 3.372), too old
                   2027-03-03: 21 fish, 3.043 kg (95% interval 2.839 to 3.262)
                   2027-04-20: 5 fish, withheld
                   2027-06-01: 22 fish, 4.038 kg (95% interval 3.734 to 4.367)
                   2027-06-08: 30 fish, withheld

    Forecast       2027-07-01, from 2 surveys
    Mean weight    4.706 kg (95% interval 4.178 to 5.302)
    Biomass        4,701 kg (95% interval 4,174 to 5,297)
    Uncertainty    sampling 11.7%, curve 2.4%, calibration not included

    Size class     Share  Fish
    under 4 kg     11.6%   116
    4 to 5 kg      60.2%   601
    5 kg and over  28.2%   282
    Stock                  999

    """
  with_old_and_withheld_surveys(() => {
    expect forecast_on("2027-07-01", "{seasonal} --stock 999 --classes 4,5") == CommandResult {
      stdout: expected,
      stderr: "penweight: 2027-04-20 {too_few_fish}\n"
        + "penweight: 2027-06-08 is withheld: 13.9% of it would come from giants, "
        + "which is over 2% (--max-giants), so check the footage of: shadow (110.0 cm) in e\n",
    }
  })
}

test "each survey is measured and judged by estimate's options" with scenarios {
  (option, listed) = each(
    ("", "27 fish, withheld"),
    ("--max-giants 100", "27 fish, 4."),
    ("--max-giants 100 --max-extrapolated 5", "27 fish, withheld"),
    ("--max-giants 100 --max-outside 3", "27 fish, withheld"),
    ("--max-giants 100 --min-fish 28", "27 fish, withheld"),
    ("--max-bend 4", "26 fish, withheld"),
  )
  rows = [
    roomy_row("a", 1100.0),
    roomy_row("b", 700.0),
    roomy_row("c", 700.0, 1, "1100,635,900,635"),
  ]
  with_surveys("2027-02-01,feb", () => {
    write_recording("feb", february + rows)
    expect forecast_on("2027-02-01", "{steady} {option}").stdout.contains("2027-02-01: {listed}")
  })
}

test "a date that's too far ahead is refused, with the last one allowed" with scenarios {
  with_surveys("2027-01-04,jan 2027-02-01,feb 2027-02-08,short", () => {
    expect forecast_on("2027-03-02") == CommandResult {
      exit_code: 1,
      stdout: "{two_surveys}               2027-02-08: 4 fish, withheld\n",
      stderr: "penweight: 2027-02-08 {too_few_fish}\n"
        + "penweight: no forecast: it would reach further ahead than the surveys reach back, "
        + "so the last date allowed is 2027-03-01\n",
    }
  })
}

test "one good survey gives no forecast" with scenarios {
  with_surveys("2027-01-04,jan 2027-02-01,short", () => {
    expect forecast_on("2027-02-01") == CommandResult {
      exit_code: 1,
      stdout: "{two_surveys.lines()[0]}\n               2027-02-01: 4 fish, withheld\n",
      stderr: "penweight: 2027-02-01 {too_few_fish}\n"
        + "penweight: no forecast: fewer than two surveys can be used\n",
    }
  })
}

test "a list with no rows gives no forecast" with scenarios {
  with_surveys("", () => {
    expect forecast_on("2027-03-01") == CommandResult {
      exit_code: 1,
      stderr: "penweight: no forecast: fewer than two surveys can be used\n",
    }
  })
}

test "equal means give no forecast" with scenarios {
  expected = """
    Surveys        2027-01-04: 22 fish, 3.341 kg (95% interval 3.065 to 3.641)
                   2027-02-01: 22 fish, 3.341 kg (95% interval 3.065 to 3.641)

    """
  with_surveys("2027-01-04,jan 2027-02-01,feb", () => {
    write_recording("feb", january_again)
    expect forecast_on("2027-02-15", seasonal) == CommandResult {
      exit_code: 1,
      stdout: expected,
      stderr: "penweight: no forecast: the line through the surveys' mean weights doesn't rise\n",
    }
  })
}
