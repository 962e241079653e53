import ../cox { Options, fit }
import ../tests/machines
import ../tests/plans { by_plan, subscribers }
import ../tests/samples { censored, event, two_groups, with_factor }

test "a multiplier isn't rounded to 0 or to 1" {
  expect [2.5, 1.0, 1.000023, 1e-9, F64.infinity()].map(number_text)
    == ["2.500", "1.000", "1.000023", "<0.001", ">1000000"]
}

test "a summary gives no number for an infinite or redundant effect, and says why" {
  spans = with_factor(samples.leukemia(), _ => 0.0) + [censored(30.0, [1.0, 1.0])]
  model = fit(["placebo", "rare", "drug"], with_factor(spans, span => 1.0 - span.factors[0]))
  expect model.summary() == """
    factor   multiplier     95% interval       p  over time
    placebo       4.817  2.147 to 10.809  <0.001  steady
    rare      unbounded
    drug      redundant

    rare: its multiplier runs toward 0, so it has no interval
    drug: it was left out, since within each risk set it's constant or follows from earlier factors
    """
}

test "only an effect that isn't known to hold steady gets a warning" {
  expect fit(["placebo"], samples.leukemia()).warnings().is_empty()
  expect fit(["offer"], two_groups(1, 1500, -1.5, 0.0)).warnings()
    == ["offer: its effect fades over time, so the multiplier is only an average"]
  expect fit(["wear"], two_groups(1, 1500, 0.0, 1.5)).warnings()
    == ["wear: its effect grows over time, so the multiplier is only an average"]
  expect fit(["a"], [event(1.0, [0.0]), event(1.0, [1.0])]).warnings()
    == ["a: the data can't show whether its effect holds steady"]
}

test "a warning says which way an effect runs or turns" {
  expect fit(
    ["a", "b"],
    [event(1.0, [1.0, 0.0]), censored(2.0, [0.0, 1.0]), censored(2.0, [0.0, -1.0])],
  ).warnings()
    == [
      "a: its multiplier runs toward infinity, so it has no interval",
      "b: its multiplier could run toward 0 or infinity, so it has no interval",
    ]
  expect fit(["surgery"], two_groups(1, 1500, 1.5, -1.5)).warnings()
    == ["surgery: its effect reverses over time, so the multiplier is only an average"]
}

test "a summary gives the number of named cases, which isn't a warning" {
  model = machines.by_wear_load_and_prototype()
  expect model.warnings().size == 1
  expect model.summary() == """
    factor     multiplier     95% interval      p  over time
    worn            2.014  0.392 to 10.343  0.402  steady
    load            0.770   0.359 to 1.654  0.504  steady
    prototype   unbounded

    7 cases

    prototype: its multiplier runs toward infinity, so it has no interval
    """

  six = machines.by_wear_and_load(machines.six_in_two_strata())
  expect six.warnings().is_empty() and six.summary().ends_with("steady\n\n6 cases")
}

test "a summary is headed by the fit's confidence, and has the intervals at that confidence" {
  model = by_plan([:plus, :pro], subscribers([:plus, :pro]), Options { confidence: 0.8 })
  expect model.summary() == """
    factor  multiplier     80% interval      p  over time
    plus         1.570   0.545 to 4.518  0.585  steady
    pro          9.185  2.836 to 29.747  0.016  steady
    """
}

test "a summary counts one named case in the singular" {
  spans = machines.machine("A", [], 0.0, [1.0, 2.0, 3.0], 3.0)[..3]
  expect fit([], spans).summary().ends_with("\n1 case")
}
