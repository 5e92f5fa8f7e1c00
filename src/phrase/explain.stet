// Tells a clerk, in the language that they wrote in, what was wrong and what was assumed.
import ./assemble { max_rules }
import ./findings { Assumption, Problem }
import ./pieces { Span }
import ./vocabulary { Language }

pub fn explain_problem(problem: Problem, language: Language) -> Text {
  match problem {
    :unknown_words => language.choose(
      "The marked words aren't recognized.",
      "Les mots marqués ne sont pas reconnus.",
    )
    :not_understood => language.choose(
      "The phrase can't be followed from the marked word on.",
      "La phrase n'est pas comprise à partir du mot marqué.",
    )
    :missing_days =>
      language.choose("Say which days this is about.", "Précisez de quels jours il s'agit.")
    :missing_hours => language.choose(
      "Give the hours, such as 9 am to 5 pm.",
      "Précisez les heures, par exemple de 9 h à 17 h.",
    )
    :unclear_time => language.choose(
      "Add am and pm, and “the next day” if the hours end then. "
        + "For 12 o'clock, write “noon” or “midnight”.",
      "Écrivez 17 h pour 5 h du soir. Sinon, ajoutez « du matin » ou « le lendemain ». "
        + "Pour 12 h, écrivez « midi » ou « minuit ».",
    )
    :impossible_date => language.choose(
      "That date doesn't exist, or the range ends before it starts.",
      "Cette date n'existe pas, ou la période finit avant de commencer.",
    )
    :wrong_weekday => language.choose(
      "That date isn't on that weekday.",
      "Cette date ne tombe pas ce jour de la semaine.",
    )
    :hours_for_a_range => language.choose(
      "List each date that has these hours, and not a range.",
      "Énumérez chaque date qui a ces heures, plutôt qu'une période.",
    )
    :ambiguous => language.choose(
      "This can be read in two ways. Write a sentence for each part, starting with Open or Closed.",
      "Il y a deux sens possibles. Faites une phrase par partie, commençant par Ouvert ou Fermé.",
    )
    :hours_after_a_list => language.choose(
      "These hours may be for each day or only the last. "
        + "Put the hours first, or write a closure for each day.",
      "Ces heures peuvent viser chaque jour ou seulement le dernier. "
        + "Mettez les heures en premier, ou écrivez une fermeture pour chaque jour.",
    )
    :unclear_holidays => language.choose(
      "This may not mean all of the province's holidays. "
        + "Write “statutory holidays”, with “and” after any weekday, or give the dates.",
      "Il ne s'agit peut-être pas de tous les jours fériés. "
        + "Écrivez « et les jours fériés », ou donnez les dates.",
    )
    :conflict => language.choose(
      "The marked parts overlap or contradict each other.",
      "Les parties marquées se chevauchent ou se contredisent.",
    )
    :too_many_rules => language.choose(
      "A schedule can have up to {max_rules} ranges of hours and closures.",
      "Un horaire peut compter jusqu'à {max_rules} plages d'heures et fermetures.",
    )
    :cannot_restate => language.choose(
      "The service couldn't restate these hours exactly. Try writing them another way.",
      "Le service n'a pas pu reformuler cet horaire avec exactitude. Essayez de l'écrire autrement.",
    )
  }
}

pub fn explain_assumption(assumption: Assumption, language: Language) -> Text {
  match assumption {
    :am_or_pm => language.choose(
      "A time didn't say am or pm.",
      "Une heure ne précisait pas le matin ou le soir.",
    )
    :lunch_hour =>
      language.choose("Lunch was taken to be noon to 1 pm.", "Le dîner est compté de midi à 13 h.")
    :next_such_date => language.choose(
      "A date had no year, so it only applies the next time that it comes.",
      "Une date sans année ne vaut que pour sa prochaine occurrence.",
    )
    :except_means_closed => language.choose(
      "“Except” was taken to close the whole day, and not to cancel the break.",
      "« Sauf » est compris comme une fermeture toute la journée, et non comme l'absence de pause.",
    )
    :every_day => language.choose(
      "No days were named, so it's open every day.",
      "Aucun jour n'étant nommé, c'est ouvert tous les jours.",
    )
    :replaces_usual_hours => language.choose(
      "Hours for fewer days replaced the earlier hours on those days.",
      "Les heures données pour certains jours y remplacent les heures précédentes.",
    )
    :shared_break => language.choose(
      "A break named no days, and was taken to cut the hours of more than one part of the phrase.",
      "Une pause ne nommait aucun jour, et coupe les heures de plusieurs parties de la phrase.",
    )
    :holiday_any_weekday => language.choose(
      "The holiday hours apply on any day of the week, even one that's usually closed.",
      "Les heures des jours fériés valent aussi un jour de la semaine où c'est d'habitude fermé.",
    )
  }
}

// Puts [[ and ]] around each mark.
pub fn with_marks(phrase: Str, marks: [Span]) -> Text {
  var marked = "", done = 0
  for mark in marks {
    marked.add("{phrase[done..mark.start]}[[{phrase[mark.start..mark.end]}]]")
    done = mark.end
  }

  marked + phrase[done..]
}
