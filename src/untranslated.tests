// Targets that copy their original. A new one is untranslated, and any other is a wording.
import ./runs { Correction, doubtful, spread }
import ./samples { bolts, file, limit, screws, signed_off, tighten, unit }

test "a new target that copies its original is filled in, and signing one off is an approval" {
  welcome = "Welcome to the Service Center."
  outcome = spread(
    file(signed_off(1, tighten(2), "Mit 2 Nm festziehen.") + signed_off(6, welcome, welcome)),
    file(
      bolts(1, 2)
        + unit(2, tighten(3), tighten(3), "needs-translation")
        + unit(3, tighten(4), tighten(4), "new")
        + unit(4, tighten(5), tighten(5)).replace(` state="translated"`, "")
        + unit(5, tighten(6), "Auf 6 Nm bringen.", "needs-translation")
        + unit(6, welcome, welcome, "new")
        + unit(7, welcome, "Willkommen im Kundendienst.")
        + unit(8, welcome, "Willkommen im Kundendienst.")
    ),
  )
  expect outcome.report == [
    "1: corrected: Mit 2 Nm festziehen.",
    "2: corrected: Mit 3 Nm festziehen.",
    "3: corrected: Mit 4 Nm festziehen.",
    doubtful(4, :wording, "Mit 5 Nm festziehen."),
    doubtful(5, :wording, "Mit 6 Nm festziehen."),
    doubtful(7, :wording, welcome, hers: 6),
    doubtful(8, :wording, welcome, hers: 6),
    "3 corrected, 1 already right, 4 doubtful",
  ]
}

test "a new copy gets just what a blank target does, and shows no spelling or plural" {
  loads = ["1", "500", "2.5", "1,500", "AB-7"]
  (her_load, original) = (each(loads), limit(each(loads)).replace(" is ", each(" is ", "  is\n")))
  hers = Correction {
    original: limit(her_load),
    earlier: each("", "Alt {her_load} kg."),
    corrected: "Bis {her_load.replace(",", "_").replace(".", ",").replace("_", ".")} kg.",
  }

  expect hers.gives(original, original, each("new", "needs-translation")) == hers.gives(original)
}

test "a target is a wording unless it's both new and an exact copy" {
  hers = Correction { original: screws, earlier: "Alt.", corrected: "Neu." }
  state = each("translated", "needs-review-translation", "needs-adaptation", "x-new")
  expect hers.gives(screws, screws, state) == "(wording)"
  expect hers.gives(screws, each(screws.replace(" ", "\u{a0}"), "Anders."), "new") == "(wording)"
  expect hers.gives(screws, " {screws}", "new") == " Neu."
}

test "a target that only copies its original doesn't show how to spell a number" {
  hers = Correction { original: limit("500"), earlier: limit("500"), corrected: "Bis 500 kg." }
  expect hers.gives(limit("1,500"), limit("1,500")) == "(separators)"
  expect hers.gives(limit("600"), limit("600")) == "Bis 600 kg."
}

test "a copy of the original gets just what an untranslated repeat does" {
  loads = ["500", "2.5", "1,500", "12,000.5", "-20", "AB-7"]
  (her_load, load) = (each(loads), each(loads))
  german = her_load.replace(",", "_").replace(".", ",").replace("_", ".")
  hers = Correction {
    original: limit(her_load),
    earlier: limit(her_load),
    corrected: "Bis {german} kg.",
  }

  expect hers.gives(limit(load), limit(load)) == hers.gives(limit(load))
}

test "where she leaves the words as they are too, a copy is right already" {
  hers = Correction { original: limit("500"), earlier: limit("500"), corrected: limit("500") }
  expect hers.gives(limit("1,500"), limit("1,500")) == "(unlisted)"
}
