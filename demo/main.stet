// A weather desk. It loads June's daily highs, prints July's headlines as the days come in, and
// ends with the summer's records.
import streaks { News, Rarity, Run, Streaks }

const june: List<Int> = [
  22, 24, 27, 30, 31, 30, 26, 23, 21, 22, 25, 28, 28, 29, 28,
  28, 24, 23, 22, 26, 33, 34, 27, 24, 23, 25, 26, 24, 22, 20,
]

const july: List<Int?> = [24, 29, 31, 32, none, 32, 35, 30, 27, 19]

// A position counts every arrival from 0, so with one reading a day it gives the date.
fn date(position: Int) -> Text {
  if position < june.size { "June {position + 1}" } else { "July {position - june.size + 1}" }
}

fn dates(run: Run<Int>) -> Text {
  if run.length == 1 { date(run.first) } else { "{date(run.first)} to {date(run.last)}" }
}

fn days_at(run: Run<Int>, threshold: Int) -> Text {
  "{run.length.with_noun("day", "days")} at {threshold}° or more"
}

fn headline(news: News<Int>) -> Text? {
  streak = days_at(news.run, news.up_to)
  match news.outcome {
    :first => "{news.up_to}° is the highest yet"
    :tied(record) => "{streak} ties the record of {dates(record)}"
    :broke(record) => "{streak} breaks the record of {dates(record)}"
    :extended => none  // That was news on the day that it took the record.
  }
}

// A spell is worth a headline if there was none like it for this many days.
const least_wait = 14

fn rare_headline(band: Rarity<Int>) -> Text? {
  precedent = try band.since.precedent  // With none, it's a record, and the news has told of it.
  "{days_at(band.since.run, band.up_to)} is the longest such spell since {dates(precedent)}"
}

fn main() {
  // A day when the thermometer was down doesn't end a heat wave, and doesn't count toward it.
  var highs = Streaks<Int>.new(:pause_runs)
  for high in june { highs.add_quietly(high) }

  for high in july {
    today = date(highs.arrivals)
    for news in highs.add(high) {
      if headline(news) is some(text) { Console.print("{today}: {text}") }
    }

    if high is none { continue }  // What's rare is the same as yesterday.
    for band in highs.rarities(least_wait) {
      if rare_headline(band) is some(text) { Console.print("{today}: {text}") }
    }
  }

  Console.print("\nRecords")
  for run in highs.records() {
    Console.print("{run.level}° or more: {run.length.with_noun("day", "days")}, {dates(run)}")
  }

  if highs.highest_for(7) is some(run) {
    Console.print("\nThe hottest week never fell below {run.level}°.")
  }
}
