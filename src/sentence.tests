fn purchase() -> Clause {
  Clause {
    opening: :adverb(:yesterday),
    phrases: [
      Phrase { link: :bare(:nominative), noun: :aunt },
      Phrase { link: :after(:upon), noun: :ladder, adjective: :wobbly },
      Phrase { link: :bare(:accusative), noun: :plum_cake },
    ],
    verb: :bought,
  }
}

test "a sentence of one clause ends with its verb, in German and in English" {
  all = words([purchase()])
  expect german(all) == "Gestern hat die Tante auf der wackligen Leiter den Pflaumenkuchen gekauft."
  expect english(all) == "Yesterday has the aunt on the wobbly ladder the plum-cake bought."
}

test "nested clauses close from the inside out" {
  hiding = Clause {
    opening: :pronoun(:plum_cake, :accusative),
    phrases: [
      Phrase { link: :bare(:nominative), noun: :goose, adjective: :outraged },
      Phrase { link: :after(:despite), noun: :elephant },
    ],
    verb: :hid,
  }

  lending = Clause {
    opening: :pronoun(:elephant, :dative),
    phrases: [
      Phrase { link: :bare(:nominative), noun: :sailor },
      Phrase { link: :bare(:accusative), noun: :piano, adjective: :precious },
    ],
    verb: :lent,
  }

  all = words([purchase(), hiding, lending])
  expect german(all)
    == "Gestern hat die Tante auf der wackligen Leiter den Pflaumenkuchen, "
      + "den die empörte Gans trotz des Elefanten, dem der Matrose das kostbare Klavier "
      + "lieh, versteckte, gekauft."
  expect english(all)
    == "Yesterday has the aunt on the wobbly ladder the plum-cake, "
      + "which the outraged goose despite the elephant, to-whom the sailor the precious piano "
      + "lent, hid, bought."
}
