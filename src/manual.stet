// The texts that teach the game.
import unicode
import ./command { Verb }
import ./game
import ./garment { Garment }
import ./rail
import ./tangling
import ./wording

pub fn introduction(seed: Int) -> Text {
  """
    THE WARDROBE HERD (seed {seed})

    You always suspected that empty hangers breed. In this wardrobe, they do.
    Your sister's wedding gown will spend week {game.last_week} here, and it needs a hanger of
    {wording.tell_needs(Garment.gown.needs())}. You own nothing like that. Yet.

    Each week, hang the laundry, arrange the rail, give a few hangers away and
    close the door. But if the best hangers are all in use, guess which ones breed.
    Type "help" for the commands, and "rules" for the facts of life.
    """
}

pub fn help() -> Text {
  commands = unicode.format_table(Verb.all.map(verb => help_row(verb)), [])
  "{commands}\nH is a hanger's name or its initial, as in \"move a d after boris\"."
}

fn help_row(verb: Verb) -> List<Text> { [verb.usage, verb.purpose] }

pub fn rules() -> Text {
  """
    Clothes   A garment stays up only if its hanger is the right width, is stiff
              enough and has a curled enough hook. Otherwise it falls, and goes
              back in the basket. So does about half of the rest, once worn.
    Habit     "hang" and "close" put the laundry on the strongest bare hangers
              that suit it, or else on any. They skip hangers that you "keep".
              They also skip a garment that you "unhang". It's set aside, and
              scores nothing, until you hang it yourself or the week ends.
    Breeding  Two bare, untangled neighbors may have one young a week. Its width,
              stiffness and hook fall between theirs, give or take 2. Nothing is
              born once the rail holds {rail.capacity}. A dressed hanger is a good chaperone.
    Tangles   With {tangling.crowd_size} or more empty hangers in a row, counting newborns, neighbors
              may snag, and curled hooks snag most. A clump can't breed or hold
              clothes. It moves as one, and comes out as one. The roster calls
              such a row "crowded". A shorter one "may tangle" if tonight's
              young could bring it up to {tangling.crowd_size}. "sort" keeps a clump whole, and puts
              it where its greatest hanger belongs.
    Orders    Each customer wants one hanger, in the weeks that "orders" lists.
              "trade" one that fits, and theirs takes its place, bare and ready
              to dress or breed that night. Yours leaves its garment in the
              basket. If it's tangled, its whole clump goes too, fit or not.
    Pulls     You have {game.pulls_a_week} a week. Each gives away or trades a hanger or a whole
              clump, or untangles a clump. Hanging, moving and sorting are free.
    Score     Each week, 1 for each garment that stays up, less 1 for each knit
              that a wide hanger stretches. The gown is worth {game.gown_bonus} more. An
              order pays its points once, when you close the door on the week
              that you filled it. Missing one costs nothing.
    Picture   /_\\ bare   /*\\ kept   /#\\ dressed   /XXXX\\ clump
    Advice    Keep two good hangers side by side, and replace them with their
              better young. It's worth a fallen shirt or two.
    """
}
