// Writes a quote or a refusal for the art department to read.
pub module

import printf
import unicode
import ./agreements { Conflict, Person }
import ./months { Months, Span }
import ./photo_license { Charge, Quote, Refusal, Share, TopUp }
import ./rights { Market }
import ./shoots { Money, Shoot }

// `quote` has to have been made for this shoot.
pub fn describe_quote(shoot: Shoot, quote: Quote) -> Text {
  var report = ""
  for person, top_up in quote.top_ups {
    contributor = shoot.contributors.get(person) else panic("the quote is for another shoot")
    report.add(line("{person} ({contributor.role}): top-up {money(top_up.amount)}"))
    report.add(aligned(top_up_rows(person, top_up)))
    for share in top_up.shares { report.add(share_line(person, share)) }
    if top_up.added_by_minimum > 0 { report.add(minimum_line(person, top_up)) }
    report.add("\n")
  }

  unsigned = quote.still_to_sign().map(person => "{person}")
  report.add(line("Total: {money(quote.total)}"))
  report
    + if unsigned.is_empty() {
      line("No further permission is needed.")
    } else {
      line("Permission is still needed from: {unsigned.join(", ")}")
    }
}

pub fn describe_refusal(refusal: Refusal) -> Text {
  match refusal {
    :bad_name(error) => line("Refused: {error}.")
    :bad_order(error) => line("Refused: {error}.")
    :exclusive(conflicts) => conflicts.map(describe_conflict).join("")
    :no_rate(person, market) => line("Refused: {person} has no rate for {market}.")
    :too_large => line("Refused: the price is over {money(Money.units(Int.max_value()))}.")
  }
}

fn describe_conflict(conflict: Conflict) -> Text {
  Conflict { title, contributor, holder, rights: barred } = conflict
  line("Refused: {holder} has an exclusive right from {contributor}, under \"{title}\".")
    + aligned(barred.by_market.map((market, term) => use_cells("barred", market, term)))
}

fn top_up_rows(person: Person, top_up: TopUp) -> List<List<Text>> {
  top_up.held.by_market.map((market, term) => use_cells("held", market, term))
    + top_up.needed.map((market, charge) => charge_cells(person, market, charge))
}

fn use_cells(status: Str, market: Market, term: Months) -> List<Text> {
  spans = term.spans.map(span_text)
  ["  {status}", "{market.territory}", "{market.medium}", spans.join(", ")]
}

fn charge_cells(person: Person, market: Market, charge: Charge) -> List<Text> {
  var cells = use_cells("needed", market, charge.months)
  cells.push("{charge.months.count()} x {money(charge.rate.monthly)}")
  cells.push(money(charge.amount))
  if charge.rate.source != person { cells.push("at {charge.rate.source}'s rate") }
  cells
}

fn share_line(person: Person, share: Share) -> Text {
  part = "{share.needed_uses}/{share.all_uses} of {money(share.fee.whole)}"
  note = if share.fee.source == person { "" } else { ", at {share.fee.source}'s fee" }
  line("  needed  {share.package}, {span_text(share.term)}: {part} = {money(share.amount)}{note}")
}

fn minimum_line(person: Person, top_up: TopUp) -> Text {
  note = if top_up.minimum_source is some(source) and source != person {
    ", at {source}'s minimum"
  } else {
    ""
  }

  line("  minimum  {money(top_up.amount)}, which adds {money(top_up.added_by_minimum)}{note}")
}

fn span_text(span: Span) -> Text {
  if span.from == span.through { "{span.from}" } else { "{span.from} to {span.through}" }
}

fn aligned(rows: [List<Text>]) -> Text {
  unicode.format_table(rows, [:left, :left, :left, :left, :right, :right])
}

fn money(amount: Money) -> Text { amount.text().with_commas() }

// Names come from the input, so one mustn't be able to add a line of its own.
fn line(text: Str) -> Text { printf.replace_control_chars(text) + "\n" }
