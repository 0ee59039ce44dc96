// The rules of timekeeping, for someone who is new to them.
import icons { Icon }
import ./layout { Shell }

view RulesScreen() at "/rules" in Shell {
  <title>"How time is kept"</title>
  <header>
    <hgroup>
      <h1>"How time is kept"</h1>
      <p>"Your moves go by letter. This keeps the clocks and the table."</p>
    </hgroup>
  </header>
  <ul class="cards rules">
    <Rule icon={icons.stamp} heading="Two dates for each move">
      "Log the day that a letter reaches you, and the postmark of your reply. You're charged the days between, so a reply on the same day is free. If you forget, log them later with their true dates."
    </Rule>
    <Rule icon={icons.plane} heading="The mail is free">
      "No clock runs while a letter is on its way, however long it takes. If yours hasn't been logged after two weeks, not counting your opponent's leave, you can ask the director to look into it."
    </Rule>
    <Rule icon={icons.hourglass} heading="More days every ten moves">
      "With 30 days per ten moves, you have 30 days for moves 1–10, and 60 in all for moves 1–20. Days that you don't use carry over."
    </Rule>
    <Rule icon={icons.tree_palm} heading="Taking leave">
      "A tournament's terms give you days of leave for each calendar year, which don't carry over. Book them on its page, from tomorrow at the earliest, and those days are free in all your games there. Play goes on, and your opponents' clocks run as usual. Cancel leave or end it early, and the unused days come back."
    </Rule>
    <Rule icon={icons.heart_pulse} heading="Special leave">
      "If you've been ill, say, the director can grant you leave, even for days that have passed. It doesn't count against your own days, or change a game that's over. Everyone sees its dates, but only the two of you can read the reason."
    </Rule>
    <Rule icon={icons.calendar_search} heading="If a date looks wrong">
      "Correct your own dates, and question your opponent's. They can answer, and the director's ruling is final. Play goes on meanwhile, and every change stays on the record."
    </Rule>
    <Rule icon={icons.flag} heading="Winning on time">
      "You can claim once your opponent is over their allowance, if no date in the game is in dispute. An overstep at move 10, 20 and so on stays open until you post a reply when you could have claimed it, and then until their next ten moves begin. The director rules."
    </Rule>
    <Rule icon={icons.mail} heading="Noting your moves">
      "Note a move with its postmark, as Nf3 or 7163, and the game gets a board. It's the letter that counts. The move stays sealed until its arrival is logged, which its reader then can't correct to a day after they opened it."
    </Rule>
  </ul>
}

view Rule(icon: icons.Drawing, heading: Str, children: view()) {
  <li class="card stack">
    <h2 class="with-icon"><Icon name={icon}/>{heading}</h2>
    <p>children()</p>
  </li>
}
