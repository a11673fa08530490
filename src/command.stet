// Reads the lines that the player types.
import ./game { Chore }
import ./garment { Garment }
import ./orders { Customer }
import ./rail { Side }
import ./shape { Measure }

pub type Command = chore(Chore) | close | look | clothes | orders | drift | rules | help | quit

pub table Verb | usage: Str                  | purpose: Str {
  hang         | "hang [GARMENT on H]"       | "hang one garment, or all the laundry by habit"
  unhang       | "unhang GARMENT"            | "set a garment aside in the basket for this week"
  keep         | "keep H..."                 | "tie a ribbon on hangers, so they stay bare"
  release      | "release H..."              | "take their ribbons off"
  move         | "move H... before|after H"  | "arrange the rail"
  sort         | "sort width|stiffness|hook" | "arrange the rail, greatest first"
  give         | "give H..."                 | "give away hangers or clumps, for a pull each"
  untangle     | "untangle H"                | "tease a clump apart, for a pull"
  trade        | "trade H with CUSTOMER"     | "fill an open order, for a pull"
  close        | "close"                     | "hang what's left, and shut the door for a week"
  look         | "look"                      | "see the rail"
  clothes      | "clothes"                   | "see what each garment needs, and what's coming"
  orders       | "orders"                    | "see what each customer wants, and pays"
  drift        | "drift"                     | "see how the herd has changed"
  rules        | "rules"                     | "read how hangers behave"
  help         | "help"                      | "see this list"
  quit         | "quit"                      | "walk away"
}

pub type Mistake =
  | blank
  | unknown_verb
  | unknown_garment(Text)
  | unknown_customer(Text)
  | misused(Verb)

pub fn parse(line: Str) -> Command {
  words = line.lower_ascii().replace(",", " ").words().map(word => "{word}")
  first = words.first() else fail Mistake.blank
  verb = Verb.from_name(first) else fail Mistake.unknown_verb
  interpret(verb, words[1..]) else fail Mistake.misused(verb)
}

fn interpret(verb: Verb, words: [Text]) -> Command? {
  match (verb, words) {
    (:hang, []) => :chore(:hang_laundry)
    (:hang, [item, "on", name]) => :chore(:hang(parse_garment(item), name))
    (:hang, [item, name]) if name != "on" => :chore(:hang(parse_garment(item), name))
    (:unhang, [item]) => :chore(:unhang(parse_garment(item)))
    (:keep, [_, ..]) => :chore(:keep(words))
    (:release, [_, ..]) => :chore(:release(words))
    (:move, [_, .., side, anchor]) =>
      :chore(:move(words[..words.size - 2], try Side.from_name(side), anchor))
    (:sort, ["stiff"]) => :chore(:sort(:stiffness))
    (:sort, [measure]) => :chore(:sort(try Measure.from_name(measure)))
    (:give, [_, ..]) => :chore(:give(words))
    (:untangle, [name]) => :chore(:untangle(name))
    (:trade, [name, "with", customer]) => :chore(:trade(name, parse_customer(customer)))
    (:close, []) => :close
    (:look, []) => :look
    (:clothes, []) => :clothes
    (:orders, []) => :orders
    (:drift, []) => :drift
    (:rules, []) => :rules
    (:help, _) => :help
    (:quit, []) => :quit
    else => none
  }
}

fn parse_garment(word: Str) -> Garment {
  Garment.from_name(word) else fail Mistake.unknown_garment(word)
}

fn parse_customer(word: Str) -> Customer {
  Customer.from_name(word) else fail Mistake.unknown_customer(word)
}
