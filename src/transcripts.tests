// Stretches of real games, with the replies written out word for word.
import ./game { Game }
import ./typing { keep_founders, reply_to }

test "the first week goes as README.md shows" {
  var state = Game.new(1)
  typed = "keep g j;move g j before a;hang;move h after j;give c d e;close"
  expect reply_to(edit state, typed).starts_with("""
    --- Week 1, in the dark ---
    * Gladys and Jasper had Norris: width 42, stiffness 11, hook 11.
    * Agnes stretched the cardigan until it grew horns and oozed to the floor
      (width 47, needs 35-40).
    """)
}

test "the clothes and the drift, at the start and in week 4" {
  var state = Game.new(1)
  expect reply_to(edit state, "clothes") == """
    Garment          Width  Stiff  Hook  Where    Suited by
    tee              34-44     3+    3+  basket   BCDEFGHIJKLM
    blouse           36-41     4+    5+  basket   HIJKL
    shirt            40-46     6+    6+  basket   GHIK
    flannel          41-47     7+    7+  basket   GH
    cardigan (knit)  35-40     6+    8+  basket   IJM
    sweater (knit)   37-41     8+    7+  basket   HIJL
    kilt             34-46     9+    9+  basket   GHIJM
    blazer           42-47    11+   10+  week 4   G
    raincoat         40-48    10+   12+  week 7   none yet
    pullover (knit)  38-42    12+   12+  week 10  none yet
    overcoat         43-49    13+   13+  week 13  none yet
    gown             41-44    15+   15+  week 16  none yet
    """
  expect reply_to(edit state, "drift") == """
     Week  Herd  Width  Stiff  Hook  Stiff + hook
    start    13   40.8    7.3   6.8  ##############
    """
  expect reply_to(edit state, "close;close;close;hang blazer on g;unhang kilt;clothes") == """
    Garment          Width  Stiff  Hook  Where      Suited by
    tee              34-44     3+    3+  basket     BCDEFGHIJKLMOPSTUWXY
    blouse           36-41     4+    5+  on Lionel  HIJKLOT
    shirt            40-46     6+    6+  on Horace  GHIK
    flannel          41-47     7+    7+  basket     GH
    cardigan (knit)  35-40     6+    8+  on Ida     IJM
    sweater (knit)   37-41     8+    7+  basket     HIJL
    kilt             34-46     9+    9+  basket     GHIJM
    blazer           42-47    11+   10+  on Gladys  G
    raincoat         40-48    10+   12+  week 7     none yet
    pullover (knit)  38-42    12+   12+  week 10    none yet
    overcoat         43-49    13+   13+  week 13    none yet
    gown             41-44    15+   15+  week 16    none yet
    """
  expect reply_to(edit state, "drift") == """
     Week  Herd  Width  Stiff  Hook  Stiff + hook
    start    13   40.8    7.3   6.8  ##############
        1    16   41.1    6.9   6.3  #############
        2    24   41.4    6.2   5.3  ###########
        3    26   41.4    6.1   5.2  ###########
    """
}

test "the help and the rules" {
  var state = Game.new(1)
  expect reply_to(edit state, "help") == """
    hang [GARMENT on H]        hang one garment, or all the laundry by habit
    unhang GARMENT             set a garment aside in the basket for this week
    keep H...                  tie a ribbon on hangers, so they stay bare
    release H...               take their ribbons off
    move H... before|after H   arrange the rail
    sort width|stiffness|hook  arrange the rail, greatest first
    give H...                  give away hangers or clumps, for a pull each
    untangle H                 tease a clump apart, for a pull
    trade H with CUSTOMER      fill an open order, for a pull
    close                      hang what's left, and shut the door for a week
    look                       see the rail
    clothes                    see what each garment needs, and what's coming
    orders                     see what each customer wants, and pays
    drift                      see how the herd has changed
    rules                      read how hangers behave
    help                       see this list
    quit                       walk away

    H is a hanger's name or its initial, as in "move a d after boris".
    """
  expect reply_to(edit state, "rules") == """
    Clothes   A garment stays up only if its hanger is the right width, is stiff
              enough and has a curled enough hook. Otherwise it falls, and goes
              back in the basket. So does about half of the rest, once worn.
    Habit     "hang" and "close" put the laundry on the strongest bare hangers
              that suit it, or else on any. They skip hangers that you "keep".
              They also skip a garment that you "unhang". It's set aside, and
              scores nothing, until you hang it yourself or the week ends.
    Breeding  Two bare, untangled neighbors may have one young a week. Its width,
              stiffness and hook fall between theirs, give or take 2. Nothing is
              born once the rail holds 26. A dressed hanger is a good chaperone.
    Tangles   With 5 or more empty hangers in a row, counting newborns, neighbors
              may snag, and curled hooks snag most. A clump can't breed or hold
              clothes. It moves as one, and comes out as one. The roster calls
              such a row "crowded". A shorter one "may tangle" if tonight's
              young could bring it up to 5. "sort" keeps a clump whole, and puts
              it where its greatest hanger belongs.
    Orders    Each customer wants one hanger, in the weeks that "orders" lists.
              "trade" one that fits, and theirs takes its place, bare and ready
              to dress or breed that night. Yours leaves its garment in the
              basket. If it's tangled, its whole clump goes too, fit or not.
    Pulls     You have 3 a week. Each gives away or trades a hanger or a whole
              clump, or untangles a clump. Hanging, moving and sorting are free.
    Score     Each week, 1 for each garment that stays up, less 1 for each knit
              that a wide hanger stretches. The gown is worth 30 more. An
              order pays its points once, when you close the door on the week
              that you filled it. Missing one costs nothing.
    Picture   /_\\ bare   /*\\ kept   /#\\ dressed   /XXXX\\ clump
    Advice    Keep two good hangers side by side, and replace them with their
              better young. It's worth a fallen shirt or two.
    """
}

test "badly worded lines are refused, but odd case and spacing are fine" {
  var state = Game.new(1)
  expect reply_to(edit state, "") == `Type "close" to end the week, or "help" for the commands.`
  expect reply_to(edit state, "iron shirt") == `That's not a command. Type "help" for the list.`
  expect reply_to(edit state, "hélp") == "The wardrobe only understands plain letters."
  expect reply_to(edit state, "hang sock on a") == `You own no "sock". Type "clothes" for the list.`
  expect reply_to(edit state, "hang shirt on") == "Put it like this: hang [GARMENT on H]"
  expect reply_to(edit state, "move a under b") == "Put it like this: move H... before|after H"
  expect reply_to(edit state, "close 3") == "Put it like this: close"
  expect reply_to(edit state, "hang gown on a") == "The gown doesn't arrive until week 16."
  expect reply_to(edit state, " HANG  Shirt\tGladys ") == """
    The shirt goes on Gladys.
     A  B  C  D  E  F  G  H  I  J  K  L  M
    =?==?==?==?==?==?==?==?==?==?==?==?==?========================================
    /_\\/_\\/_\\/_\\/_\\/_\\/#\\/_\\/_\\/_\\/_\\/_\\/_\\
                      |#|
    In the basket: tee, blouse, flannel, cardigan, sweater and kilt.
    """
  expect reply_to(edit state, "keep Agnes, b") == """
     A  B  C  D  E  F  G  H  I  J  K  L  M
    =?==?==?==?==?==?==?==?==?==?==?==?==?========================================
    /*\\/*\\/_\\/_\\/_\\/_\\/#\\/_\\/_\\/_\\/_\\/_\\/_\\
                      |#|
    """
}

test "a clump takes no clothes, moves as one and costs one pull" {
  var state = Game.new(3)
  expect reply_to(edit state, "{keep_founders};close;hang tee on clara")
    == "That hanger is in a clump. Untangle it first."
  expect reply_to(edit state, "untangle a") == "That hanger isn't tangled."
  expect reply_to(edit state, "move olive after clara")
    == "A hanger can't move next to itself, or its own clump."
  expect reply_to(edit state, "move s a before c") == """
     U  B  K  S  A  O  C  Q  D  W  E  P  F  V  G  R  H  X  I  Y  J  T  L  N  M
    =?==?==?==?==?==?==?==?==?==?==?==?==?==?==?==?==?==?==?==?==?==?==?==?==?====
    /_\\/*\\/XXXX\\/*\\/XXXX\\/_\\/*\\/_\\/*\\/_\\/*\\/_\\/*\\/_\\/*\\/_\\/*\\/_\\/*\\/_\\/*\\/_\\/*\\
    """
  expect reply_to(edit state, "give o c a") == """
    You take Agnes, Olive and Clara to the charity shop. You have 1 pull left.
     U  B  K  S  Q  D  W  E  P  F  V  G  R  H  X  I  Y  J  T  L  N  M
    =?==?==?==?==?==?==?==?==?==?==?==?==?==?==?==?==?==?==?==?==?==?=============
    /_\\/*\\/XXXX\\/_\\/*\\/_\\/*\\/_\\/*\\/_\\/*\\/_\\/*\\/_\\/*\\/_\\/*\\/_\\/*\\/_\\/*\\
    """
  expect reply_to(edit state, "give b d") == "You have only 1 pull left this week."
  expect reply_to(edit state, "untangle k") == """
    After some language, the clump comes apart. You have 0 pulls left.
     U  B  K  S  Q  D  W  E  P  F  V  G  R  H  X  I  Y  J  T  L  N  M
    =?==?==?==?==?==?==?==?==?==?==?==?==?==?==?==?==?==?==?==?==?==?=============
    /_\\/*\\/*\\/_\\/_\\/*\\/_\\/*\\/_\\/*\\/_\\/*\\/_\\/*\\/_\\/*\\/_\\/*\\/_\\/*\\/_\\/*\\
    """
  expect reply_to(edit state, "untangle k") == "That hanger isn't tangled."
  expect reply_to(edit state, "give b") == "You have no pulls left this week."
}

test "the game goes on when the herd is extinct" {
  var state = Game.new(2)
  typed = "hang;give b c e;close;give a g h;close;give d f i;close;give j k l;close;give m"
  expect reply_to(edit state, typed) == """
    You take Mabel to the charity shop. You have 2 pulls left.

    ==============================================================================
    In the basket: tee, blouse, shirt, flannel, cardigan, sweater, kilt and
    blazer.
    """
  expect reply_to(edit state, "hang") == """

    ==============================================================================
    In the basket: tee, blouse, shirt, flannel, cardigan, sweater, kilt and
    blazer.
    No hanger is free.
    """
  expect reply_to(edit state, "close") == """
    --- Week 5, in the dark ---
    * For want of hangers, the tee, blouse, shirt, flannel, cardigan, sweater,
      kilt and blazer lay on a chair.
    * The school gave up waiting.

    0 of 8 garments stayed up, and the week scores 0.
    The herd is extinct. The wardrobe has never been so quiet.

    Week 6 of 16 | 0 of 26 hangers | 3 pulls left | score 16


    ==============================================================================

    Hanger  Width  Stiff  Hook

    In the basket: tee, blouse, shirt, flannel, cardigan, sweater, kilt and
    blazer.
    In week 7 comes the raincoat, which needs width 40-48, stiffness 10 and hook
    12.
    The hotel wants width 43-45, stiffness 10 and hook 10 by week 8. See "orders".
    """
  expect reply_to(edit state, "clothes").count("none yet") == 12
  expect reply_to(edit state, "drift") == """
     Week  Herd  Width  Stiff  Hook  Stiff + hook
    start    13   40.5    6.7   6.8  #############
        1    10   39.8    7.9   7.9  ###############
        2     7   39.9    8.3   7.7  ################
        3     4   40.3    7.0   7.0  ##############
        4     1   44.0    8.0   9.0  #################
        5     0
    """
}

test "a well bred herd holds the gown, and wins the top title" {
  var state = Game.new(680)
  typed = "keep c a;move c after a;close;trade a with school;keep o c;close;release c;keep q o;"
    + "close;move q after o;give i w u;close;release o;keep x q;close;release q;keep z x;"
    + "give a d k;close;move z after x;close;trade x with theater;keep f z;close;release z;"
    + "keep k f;close;move k after f;close;trade k with museum;close;close;close;close;close;"
    + "hang gown on r;close"
  expect reply_to(edit state, typed) == """
    Out of habit, you hang the pullover on Percy, the flannel on Olive, the blazer
    on Nell, the overcoat on Zeke, the raincoat on Doris, the shirt on Clara and
    the blouse on Jasper.

    --- Week 16, in the dark ---
    * Percy lost hold of the rail, and dropped the pullover (hook 5, needs 12).
    * The rail is full. Nothing more can be born until you give some hangers away.

    11 of 12 garments stayed up, and the week scores 41.
    The herd of 26 averages width 40.7, stiffness 10.4 and hook 9.8. Since you
    began, it has grown a little narrower, stiffer and more curled in the hook.

    --- The wedding ---
    The gown hangs without a crease. Nobody at the wedding will know what it took.
    Your wardrobe saw 26 births, 9 falls and 4 stretchings.
    You filled 3 of 4 orders.
    Final score: 188. Your title: Grand Breeder of the Rail.
    """
}
