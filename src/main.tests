// These tests run the real main on a simulated machine.
import server/scenarios { CommandResult, read_file, run_command, start_command, write_file }
import ./readback { text_elements }

fn with_tool(scene: fn()) {
  scenarios.run(main, autostart: false, files: [("in", "read n\nif n < 0\n  print minus\n")], scene)
}

// Returns what's written on a page, in the file's order.
fn texts(page: Str) -> List<Text> { text_elements(page).map(element => element.text) }

const expected_pages = embed "expected/"

// Expects just the page that's kept in expected/ under `name`. `keywords` is a keyword file's text.
fn expect_page(name: Str, input: Str, options: Str = "", keywords: Str? = none) {
  (_, page) = expected_pages.first_where(file => file.0 == "{name}.svg") else panic("it's kept")
  with_tool(() => {
    var arguments: Text = options
    if keywords is some(file) {
      write_file("keywords.txt", file)
      arguments.add(" --keywords keywords.txt")
    }

    expect run_command(arguments, input: input) == CommandResult { stdout: page.utf8_lossy() }
  })
}

fn refusal(exit_code: u8, message: Str) -> CommandResult {
  CommandResult { exit_code, stderr: "structogram: {message}\n" }
}

fn run_on(place: Str, owner: Str) -> CommandResult {
  refusal(
    1,
    "{place}: a {owner}'s steps go on their own lines, indented below it (if this is a plain step, begin it with \\)",
  )
}

fn saved(number: Int) -> List<Text>? {
  read_file("out/page-00{number}.svg").map(page => texts(page))
}

fn steps(first: Int, last: Int) -> List<Text> {
  List.filled_by(last - first + 1, at => "step {first + at}")
}

const japanese_keywords = """
  if = もし...ならば
  else if = そうでなくもし...ならば
  else = そうでなければ
  switch = ...によって分ける
  case = ...の場合
  yes = はい
  no = いいえ
  other = その他
  """

// ---- Input, options and mistakes

test "a page is printed, from a file or from standard input" with scenarios {
  with_tool(() => {
    result = run_command("in")
    expect result.exit_code == 0 and result.stderr == ""
    expect texts(result.stdout) == ["read n", "n &lt; 0", "yes", "no", "print minus"]
    expect texts(run_command(each("", "-"), input: "a\nb").stdout) == ["a", "b"]
  })
}

const countdown: Str = embed "../examples/countdown.txt"

test "README.md's first example is drawn as it says" with scenarios {
  with_tool(() => {
    expect texts(run_command("", input: countdown).stdout) == [
      "algorithm Count down",
      "read n",
      "while n &gt; 0",
      "n is even",
      "yes",
      "no",
      "print n",
      "n = n - 1",
    ]
  })
}

test "the keywords and the labels follow the language, or a keyword file" with scenarios {
  with_tool(() => {
    expect texts(run_command("-l de", input: "Wenn x dann\n  a").stdout) == ["x", "ja", "nein", "a"]
    write_file("tr", "if = eğer ... ise\nyes = evet\nno = hayır")
    expect texts(run_command("-k tr", input: "eğer x ise\n  a").stdout)
      == ["x", "evet", "hayır", "a"]
  })
}

test "the paper, the font and the minimum width can be chosen" with scenarios {
  with_tool(() => {
    expect run_command("in --paper letter --landscape").stdout
      .contains(`width="792pt" height="612pt"`)
    expect run_command("in --font-size 14").stdout.contains(`font-size="14"`)

    // A4 is 85 characters wide, and three columns with their padding take 84 or 87.
    nested = "if a\n  if b"
    expect not texts(run_command("--min-width 27", input: nested).stdout).has("Part A")
    expect texts(run_command("--min-width 28", input: nested).stdout)
      == ["a", "yes", "no", "Part A", "Part A", "b", "yes", "no"]
  })
}

test "a Windows file with comments, tabs and a very long word is drawn" with scenarios {
  input = "\u{feff}# a comment\r\nif a < b && c\r\n\t// another\r\n"
    + "\tDonaudampfschifffahrtsgesellschaftskapitän\r\n\r\nelse\r\n\t合計を。画面に表示する\r\n"
  expect_page("cut_word", input, "--landscape --font-size 36 --min-width 4")
}

test "mistakes are reported, and nothing is drawn" with scenarios {
  with_tool(() => {
    expect run_command("", input: "a\nuntil b")
      == refusal(1, "-:2: this test follows no repeat (if this is a plain step, begin it with \\)")
    expect run_command("", input: "# nothing") == refusal(1, "-: there's no statement to draw")
    expect run_command("", input: [0xfc]) == refusal(1, "-: save this file as UTF-8 text")
    expect run_command("in -k in")
      == refusal(1, "in:1: expected a line such as: if = wenn ... dann")
    expect run_command("x") == refusal(2, "\"x\": no such file or folder")
    expect run_command("in --min-width 42") == refusal(
      2,
      "two columns don't fit on the page; at this font size, --min-width can be at most 41",
    )
    expect run_command("in --font-size 0").exit_code == 2
  })
}

test "a keyword can't be given two meanings" with scenarios {
  with_tool(() => {
    write_file("k.txt", "while = mentre ...\nuntil = MENTRE ...\n")
    expect run_command("--keywords k.txt", input: "a\n")
      == refusal(1, `k.txt:2: "MENTRE ..." already means "while"`)
  })
}

test "any text is either drawn or refused" (text: Text) with scenarios {
  with_tool(() => {
    result = run_command("-o out", input: "if {text}\n  {text}")
    page = read_file("out/page-001.svg")
    expect (result.exit_code == 0 and page?.ends_with("</svg>\n") == true)
      or (result.exit_code == 1 and page is none)
  })
}

test "a reader that goes away ends the tool with 141" with scenarios {
  with_tool(() => {
    process = start_command("in")
    process.close_output()
    expect process.wait_for_exit(1m) == 141
  })
}

// ---- Saving

test "a long handout is saved as numbered pages, and isn't printed" with scenarios {
  with_tool(() => {
    write_file("long", "algorithm A\n" + steps(1, 60).join("\n"))
    expect run_command("long")
      == refusal(2, "the handout has 2 pages; name a folder for them with --out")
    expect run_command("long -o out") == CommandResult { stderr: "saved 2 pages\n" }
    expect saved(1)?.join("|") == "algorithm A|{steps(1, 49).join("|")}|1 / 2"
    expect saved(2)?.join("|") == "{steps(50, 60).join("|")}|… algorithm A|2 / 2"
  })
}

test "a title's row can bring a second page, which needs a folder" with scenarios {
  with_tool(() => {
    input = "algorithm Count\n" + List.filled_by(14, at => "print {at + 1}\n").join("")
    expect run_command("--font-size 36 --min-width 10", input: input)
      == refusal(2, "the handout has 2 pages; name a folder for them with --out")
  })
}

test "an earlier handout's pages go, and the teacher's own files stay" with scenarios {
  with_tool(() => {
    expect run_command("-o out", input: steps(1, 120).join("\n")).stderr == "saved 3 pages\n"
    write_file("out/page-002.svg", "mine")
    write_file("out/kept.svg", read_file("out/page-003.svg") else panic("it was saved"))
    expect run_command("-o out", input: "a").exit_code == 0
    expect saved(1)?.join("|") == "a" and saved(3) is none and read_file("out/kept.svg") is not none

    expect run_command("-o out", input: steps(1, 60).join("\n")).exit_code == 2
    expect saved(1)?.join("|") == "a" and read_file("out/page-002.svg") == "mine"
    expect run_command("in -o in").exit_code == 3
  })
}

test "a full page is replaced like any other" with scenarios {
  with_tool(() => {
    full =
      "switch k\n" + List.filled_by(5, at => " case {at}\n" + "  print x\n".repeat(30)).join("")
    expect run_command("--out out", input: full).exit_code == 0
    expect read_file("out/page-001.svg") is some(page) and page.size >= 30_000
    expect run_command("--out out", input: "read n\n") == CommandResult { stderr: "saved 1 page\n" }
    expect saved(1)?.join("|") == "read n"
  })
}

test "a copy of a page stays under any other name, and so does a drawing under a page's"
    with scenarios {
  with_tool(() => {
    expect run_command("in -o out").exit_code == 0
    page = read_file("out/page-001.svg") else panic("it was saved")
    copies = [
      "page-2.svg", "page-0002.svg", "page-000.svg", "page-002", "002.svg", "page-002.svg.bak",
    ]
    for name in copies { write_file("out/{name}", page) }
    drawing = `<svg xmlns="http://www.w3.org/2000/svg"/>`
    write_file("out/page-002.svg", drawing)
    expect run_command("-o out", input: "a").exit_code == 0
    expect copies.all(name => read_file("out/{name}") == page)
    expect read_file("out/page-002.svg") == drawing
  })
}

// ---- Panels, cuts and edges

test "a second split switch keeps as many columns as the first" with scenarios {
  var input = ""
  for name in ["a", "b"] {
    input.add("switch {name}\n")
    for number in 1..=3 {
      input.add("    case {number}\n        print {name}{number}\n")
    }
  }

  expect_page("two_split_switches", input, "--min-width 24")
}

test "the end of a chain of else ifs moves to a panel" with scenarios {
  input = """
    algorithm Grade
        if mark >= 70
            print "A"
        else if mark >= 60
            print "B"
        else if mark >= 50
            print "C"
        print mark
    """
  expect_page("else_if_panel", input, "--min-width 30")
}

test "a chart that begins with a loop's bar is closed at its foot" with scenarios {
  (page, options, input) = each(
    ("repeat_until", "", "repeat\n    read n\nuntil n > 0\n"),
    (
      "do_while",
      "--paper letter --font-size 12",
      "procedure greet\n    say hello\ndo\n    read key: a letter\nwhile key is: q\nstop\n",
    ),
  )
  expect_page(page, input, options)
}

test "a chart that begins with a loop's bar is dashed right across at a cut" with scenarios {
  with_tool(() => {
    expect run_command("-o out", input: "repeat\n" + "  a\n".repeat(60) + "until x").exit_code == 0
    expect read_file("out/page-001.svg")?.contains(`d="M42 792L552 792" stroke-dasharray`) == true
    expect read_file("out/page-002.svg")?.contains(`d="M42 42L552 42" stroke-dasharray`) == true
  })
}

// ---- A step on its keyword's line

test "a step after a colon is refused, and nothing is printed or saved" with scenarios {
  (language, text, line, owner) = each(
    (
      "en",
      "switch day\n    case 1: print \"Monday\"\n    case 2: print \"Tuesday\"\n",
      2,
      "branch",
    ),
    ("en", "read x\nif x > 0: print x\nelse\n    print 0\n", 2, "branch"),
    ("en", "if a = \"x\"\n    b\nelse if a = \"y\": print \"z\"\n", 3, "branch"),
    ("en", "read n\n\nwhile n > 0: n = n - 1\n", 3, "loop"),
    ("fr", "selon jour\n    cas 1 :\n        dormir\n    cas 2 : travailler\n", 4, "branch"),
  )
  with_tool(() => {
    write_file("in.txt", text)
    expected = run_on("in.txt:{line}", owner)
    expect run_command("--language {language} in.txt") == expected
    expect run_command("--language {language} in.txt -o out") == expected and saved(1) is none
  })
}

test "a loop with its step after a colon isn't drawn as a step" with scenarios {
  with_tool(() => {
    expect run_command("", input: "read x\nrepeat 3 times: print x\n") == run_on("-:2", "loop")
    expect run_command("", input: "repeat forever: blink") == run_on("-:1", "loop")
  })
}

test "a loop with its step is refused as a loop, even after a switch's else" with scenarios {
  with_tool(() => {
    cases = "    case 1\n        print n\n    case otherwise\n        stop\n"
    write_file("in.txt", "switch n\n{cases}    repeat 3 times: print n\n")
    expect run_command("in.txt") == run_on("in.txt:6", "loop")
  })
}

test "a colon that marks no step is drawn" with scenarios {
  cases = "    case 3:\n    case 10:30\n    case \"a: b\"\n    case odds of 2: 1\n        bet\n"
  expect_page("harmless_colons", "note: ask first\nswitch t\n" + cases)
}

test "a step after a then is refused, even with another below it" with scenarios {
  with_tool(() => {
    expect run_command("", input: "if x > 0 then print x\n    count = count + 1\n")
      == run_on("-:1", "branch")
  })
}

test "a then and an else with their steps aren't both drawn in the yes column" with scenarios {
  with_tool(() => {
    write_file(
      "in.txt",
      "IF mark >= 50\n    THEN OUTPUT \"pass\"\n    ELSE OUTPUT \"fail\"\nENDIF\n",
    )
    expect run_command("in.txt") == run_on("in.txt:2", "branch")
  })
}

test "a then that marks no step is drawn" with scenarios {
  input = """
    if he said "now then stop"
    if now and then it rains then
    if she said "then go"
        go
    \\repeat it 3 times: "hello"
    do: homework
    """
  expect_page("harmless_thens", input)
}

test "a step on a switch's else is told to go on its own line" with scenarios {
  with_tool(() => {
    input = "switch k\n    case 1\n        a\n    {each("default", "else")}: c\n"
    expect run_command("", input: input) == run_on("-:4", "branch")
  })
}

test "a Spanish else with its step isn't drawn as a new decision" with scenarios {
  with_tool(() => {
    input = "si x > 0 entonces\n    escribir 0\nsi no escribir x\n"
    expect run_command("--language es", input: input) == run_on("-:3", "branch")
  })
}

test "a Spanish if or case that begins as an else does is drawn, if its branch follows"
    with scenarios {
  input = """
    si x > 0
        escribir x
    si no llueve
    entonces
        salir
    según n
        caso 1
        caso contrario al anterior
            escribir n
    si a
        entonces
            b
        sino si c
            entonces
                d
    sino
        e
    """
  expect_page("spanish_lookalikes", input, "--language es")
}

test "a Japanese else with its step isn't drawn after the decision" with scenarios {
  with_tool(() => {
    write_file("ja.txt", japanese_keywords)
    write_file("in.txt", "もし雨ならば\n    傘を持つ\nそうでなければ帽子をかぶる\n")
    expect run_command("--keywords ja.txt in.txt") == run_on("in.txt:3", "branch")
  })
}

// ---- Loops with no test

test "a loop whose test isn't understood isn't drawn as endless" with scenarios {
  (language, input) = each(
    ("en", "DO\n    read n\nLOOP UNTIL n = 0\n"),
    ("en", "repeat\n    read n\nrepeat until x\n"),
    ("fr", "répéter\n    avancer\njusqu'au mur\n"),
  )
  with_tool(() => {
    result = run_command("--language {language}", input: input)
    expect result.exit_code == 1 and result.stdout == ""
    expect result.stderr.starts_with("structogram: -:1: this loop has no test")
  })
}

test "endless loops are drawn, and so are steps that begin with then or else" with scenarios {
  input = """
    if it boils then
        then stir
    if it is thick
        \\then add milk
    elsewhere, lay the table
    repeat
        taste it
    end
    repeat forever
        wait
    if hungry
        do
            eat
    wash up
    repeat
        rest
    procedure Tidy
        sweep
    """
  expect_page("harmless_lookalikes", input)
}

// ---- A switch's other cases

test "a switch gets only one column for its other cases" with scenarios {
  input = "SWITCH answer\n    CASE \"otherwise\"\n        ask again\n    CASE OTHERWISE:\n        stop\nEND SWITCH\n"
  expect_page("case_otherwise", input)
}

test "a Japanese switch gets only one column for its other cases" with scenarios {
  input = "天気によって分ける\n雨の場合\n    傘を持つ\nその他の場合\n    帽子をかぶる\n出かける\n"
  expect_page("japanese_other_case", input, keywords: japanese_keywords)
}

test "a Spanish switch gets only one column for its other cases" with scenarios {
  input = "según n\n    caso 1\n        escribir \"uno\"\n    caso contrario\n        escribir \"muchos\"\n"
  expect_page("spanish_other_case", input, "--language es")
}

// ---- Textbook forms

test "a Spanish textbook's closers and labels are drawn" with scenarios {
  input = """
    Algoritmo Menu
    \tLeer n
    \tMientras n > 0 Hacer
    \t\tSegun n Hacer
    \t\t\t1, 2:
    \t\t\t\tEscribir "poco"
    \t\t\t3:
    \t\t\tDe Otro Modo:
    \t\t\t\tEscribir "mucho"
    \t\tFinSegun
    \t\tSi n = 9 Entonces
    \t\t\tEscribir "tope"
    \t\tFinSi
    \t\tsi no llueve
    \t\tLeer n
    \tFin Mientras
    FinAlgoritmo
    """
  expect_page("spanish_menu", input, "--language es")
}

test "a then on its own line and a next aren't drawn" with scenarios {
  input = """
    FOR i=1 TO 10
      IF mark[i] >= 50
        THEN
          OUTPUT "pass"
        ELSE
          IF mark[i] >= 45
          THEN
            OUTPUT "resit"
          ENDIF
      ENDIF
    NEXT i
    FOR each desk
      tidy it
    next lesson
    """
  expect_page("exam_marks", input)
}

test "a French textbook's begin and end make a chart" with scenarios {
  input = """
    Algorithme Signe
    Variable n en entier
    Début
      Lire n
      TantQue n <> 0
        Si n > 9 Alors
          Ecrire "grand"
        SinonSi n > 0 Alors
          Ecrire "petit"
        Sinon
          Ecrire "négatif"
        FinSi
        Lire n
      FinTantQue
    Fin
    Ecrire "au revoir"
    """
  expect_page("french_begin", input, "--language fr")
}

test "level cases and bare ends are drawn" with scenarios {
  input = """
    function menu(k)
    switch k
    case 1
        end
    case else
        print k
    print "done"
    end function
    do while busy
        if a then
            \\end if
        elseif b then
            wait
        end
    end
    repeat
        ask
    while unsure
    end while
    """
  expect_page("level_cases", input)
}

test "a keyword file has its own end, begin and then" with scenarios {
  italian = "if = se ... | se ... allora\nelse = altrimenti\nwhile = finché ...\nyes = sì\nend = fine\nbegin = inizio\nthen = allora\n"
  input = """
    inizio
      finché x > 0
        se x è pari
        allora
          scrivi x
        altrimenti
          end if
        FineSe
      fine finché\u{200e}
    fine
    """
  expect_page("italian_closers", input, keywords: italian)
}

test "a closer or a begin that's out of place is refused, with its line" with scenarios {
  (text, message) = each(
    ("read x\nif x > 0 then\nprint x\nend if\n", "in.txt:4: this closes nothing"),
    (
      "while x > 0\n    if x is odd then\n        print x\n    end while\n",
      "in.txt:4: this closes nothing",
    ),
    ("if x > 0 then\nbegin\n    print x\nend\n", "in.txt:2: lines are indented below this one"),
  )
  with_tool(() => {
    write_file("in.txt", text)
    result = run_command("in.txt")
    expect result.exit_code == 1 and result.stdout == "" and result.stderr.contains(message)
  })
}

test "a step that's level with an indented then is refused" with scenarios {
  with_tool(() => {
    write_file("in.txt", "if x > 0\n    then\n        print x\n    print \"done\"\n")
    expect run_command("in.txt") == refusal(
      1,
      "in.txt:4: only an else can be level with an indented then; indent the steps below it",
    )
  })
}

// ---- Narrow empty columns

test "an empty no column is narrow only with --narrow-empty" with scenarios {
  (page, options) = each(("narrow_no", "--narrow-empty"), ("even_columns", ""))
  input = """
    if mark >= 50
        print "pass"
    """
  expect_page(page, input, options)
}

test "an empty yes column is narrowed too" with scenarios {
  input = """
    wenn Liste leer dann
    sonst
        gib das erste Element aus
    """
  expect_page("narrow_yes", input, "--narrow-empty --language de")
}

test "empty columns are narrowed at any depth" with scenarios {
  input = """
    algorithm Check a password
        read password
        if length(password) >= 8
            if password has a digit
                print "That is a good password, so we keep it"
    """
  expect_page("narrow_nested", input, "--narrow-empty --font-size 14")
}

test "the room that an else if's empty column gives up reaches the first branch" with scenarios {
  input = """
    while guess <> secret
        read guess
        if guess < secret then
            print "Too low, so try a larger number"
        else if guess > secret then
            print "Too high, so try a lower one!"
        end if
    end while
    """
  expect_page("narrow_else_if", input, "--narrow-empty")
}

test "the cases on both sides of a narrow one share its room" with scenarios {
  input = """
    switch errors
        case 1
            print "one error"
        case 0
        else
            print "many errors"
    """
  expect_page("narrow_case", input, "--narrow-empty")
}

test "--min-width still governs the columns that have statements" with scenarios {
  input = """
    if sat the exam
        if mark >= 50
            print "You have passed, and your award will be in the post by Friday"
        else
            resit
    """
  expect_page("narrow_min_width", input, "--narrow-empty --min-width 20")
}

test "an empty loop is the same with --narrow-empty" with scenarios {
  input = """
    while no key is pressed
    if key = "q"
        stop
    else
        while busy
        print key
    """
  expect_page("empty_loops", input, each("", "--narrow-empty"))
}

test "--narrow-empty takes no value, and leaves the limits of --min-width alone" with scenarios {
  with_tool(() => {
    expect run_command("--help").stdout.contains("--narrow-empty  ")
    expect run_command("--narrow-empty in --min-width {each(4, 41)}").exit_code == 0
    refused = "in --min-width {each(3, 42)}"
    expect run_command(refused).exit_code == 2
    expect run_command("{refused} --narrow-empty") == run_command(refused)
  })
}

// ---- Right-to-left text

test "a direction mark doesn't hide a keyword" with scenarios {
  with_tool(() => {
    expect texts(run_command("", input: "if x then\u{200e}").stdout) == ["x", "yes", "no"]
  })
}

test "a direction mark doesn't hide a keyword file's keyword either" with scenarios {
  hebrew = "if = אם ... | אם ... אז\nelse = אחרת\nyes = כן\nno = לא\n"
  input = "אם\u{200e} x > 0 אז\u{200f}\n    print x\nאחרת\u{200f}\n    print 0\n"
  expect_page("direction_marks", input, keywords: hebrew)
}

test "Hebrew isn't turned round after a Latin variable" with scenarios {
  hebrew =
    "if = אם ...\nelse = אחרת\nswitch = לפי ...\ncase = מקרה ...\nyes = כן\nno = לא\nother = אחר\n"
  input = """
    אם a גדול מ-b
        a מקבל את b
        print "שלום"
    אחרת
        a מקבל את הסכום של כל המספרים ברשימה הראשונה ושל כל המספרים ברשימה השנייה ועוד total
    אם x > 0
        name = "דני"
    לפי a חלקי b
        מקרה a או b
            x = x + 1
    """
  expect_page("hebrew_variables", input, keywords: hebrew)
}

test "a keyword file's labels go by their first letter, and a title by all of it" with scenarios {
  labels = "yes = Y כן\nno = לא N\npart = P חלק\n"
  input = """
    procedure f של x
        if "שלום" = s
            if print 'שלום'
                print "שלום"
    """
  expect_page("mixed_labels", input, "--min-width 30", keywords: labels)
}
