// Finds the script in an interpreter's command line, by knowing what its options take.

// A letter or a word that isn't listed is an unknown option.
data Syntax {
  programs: List<Text>,
  flags: Text,
  valued: Text = "",    // These take the rest of their word, or else the next word.
  suffixed: Text = "",  // These take only the rest of their word.
  naming: Text = "",    // Their value is the script.
  code: Text = "",      // With these there's no script.
  flag_words: List<Text> = [],
  valued_words: List<Text> = [],
  code_words: List<Text> = [],
  runners: List<Text> = [],  // Modules that run a script, and have options of their own.
  is_shell: Bool = false,
}

const shell = Syntax {
  programs: ["sh", "ash", "dash", "ksh", "zsh"],
  flags: "abefhiklmnprtuvxBCEHP",
  valued: "o",
  code: "cs",
  flag_words: ["--login", "--noediting", "--noprofile", "--norc", "--posix", "--verbose"],
  valued_words: ["--emulate", "--init-file", "--rcfile"],
  is_shell: true,
}

const syntaxes: List<Syntax> = [
  shell,
  Syntax { ..shell, programs: ["bash"], flags: shell.flags + "T", valued: "oO" },
  Syntax {
    programs: ["fish"],
    flags: "ilnNP",
    valued: "CdDfop",
    code: "c",
    flag_words: ["--login", "--no-config", "--private"],
    code_words: ["--command"],
  },
  Syntax {
    programs: ["python", "pypy"],
    flags: "bBdEiIOPqRsStuvx",
    valued: "WX",
    naming: "m",
    code: "c",
    valued_words: ["--check-hash-based-pycs"],
    runners: ["cProfile", "coverage", "debugpy", "pdb", "profile", "trace"],
  },
  Syntax {
    programs: ["perl"],
    flags: "acdflnpsStTuUwWX01234567",
    valued: "I",
    suffixed: "CDFimMx:",
    code: "eE",
  },
  Syntax {
    programs: ["ruby"],
    flags: "acdlnpsSUvwW01234567",
    valued: "CEIr",
    suffixed: "FiKx:",
    code: "e",
    flag_words: ["--disable-gems", "--jit", "--verbose", "--yjit"],
  },
  Syntax {
    programs: ["node"],
    flags: "ci",
    valued: "Cr",
    code: "ep",
    flag_words: [
      "--enable-source-maps", "--expose-gc", "--inspect", "--inspect-brk", "--no-deprecation",
      "--no-warnings", "--preserve-symlinks", "--trace-deprecation", "--trace-warnings", "--watch",
    ],
    valued_words: ["--conditions", "--env-file", "--import", "--loader", "--require"],
    code_words: ["--eval", "--print"],
  },
  Syntax { programs: ["php"], flags: "CeHnq", valued: "cdStz", naming: "fF", code: "BErR" },
  Syntax { programs: ["lua"], flags: "EivW", valued: "el" },
  Syntax { programs: ["tclsh"], flags: "", valued_words: ["-encoding"] },
]

const version_chars = ascii_set("0123456789.")

fn syntax_of(program: Str) -> read Syntax? {
  syntaxes.first_where(syntax => syntax.programs.has(program.trim_chars(version_chars)))
}

pub fn is_interpreter(program: Str) -> Bool { syntax_of(program) is not none }

// `sure` is the script, if the command line plainly has one. Any of `possible` may be running too.
pub data Scripts { sure: Text? = none, possible: List<Text> = [] }

// What an option says about the words after it.
type Next = anything | value | perhaps_value | script | attached_script(Text) | no_script

// `arguments` is the whole command line. A program that isn't an interpreter has no script.
pub fn find(program: Str, arguments: [Text]) -> Scripts {
  syntax = syntax_of(program) else return Scripts {}
  var possible = List<Text>(), next: Next = :anything
  for position, word in arguments {
    if position == 0 { continue }
    rest = arguments[position + 1..]
    match next {
      :value => next = :anything
      :script => return syntax.running(word, rest, possible)
      _ if syntax.is_option(word) => next = syntax.after(word)
      :perhaps_value => {
        possible.push(word)
        next = :anything
      }
      else => return syntax.running(word, [], possible)
    }

    if next is :attached_script(path) { return syntax.running(path, rest, possible) }
    if next is :no_script { return Scripts { possible } }
  }

  // If the only word that could be the script were a value, there would be nothing to run.
  if possible is [only] { Scripts { sure: only } } else { Scripts { possible } }
}

// `path` is the script, unless one of the `earlier` words was. A runner may run any of `later`.
fn Syntax.running(self, path: Str, later: [Text], earlier: [Text]) -> Scripts {
  var found = Scripts { possible: earlier }
  if earlier.is_empty() { found.sure = path } else { found.possible.push(path) }
  if @runners.has(path) { found.possible.extend(later) }
  found
}

fn Syntax.is_option(self, word: Str) -> Bool {
  word.starts_with("-") or (@is_shell and word.starts_with("+"))
}

fn Syntax.after(self, option: Str) -> Next {
  if option == "--" { return :script }
  if option == "-" {
    return if @is_shell { :script } else { :no_script }
  }

  (name, value) = option.cut('=')
  if @code_words.has(name) { return :no_script }
  if @valued_words.has(option) { return :value }
  if not option.starts_with("--") { return @after_letters(option[1..]) }
  if value is not none or @flag_words.has(option) { :anything } else { :perhaps_value }
}

// Several options may share a word, as in `-euo`.
fn Syntax.after_letters(self, letters: Str) -> Next {
  for at, letter in letters.bytes {
    is_last = at == letters.size - 1
    if @flags.has(letter) { continue }
    if @code.has(letter) { return :no_script }
    if @suffixed.has(letter) { return :anything }
    if @naming.has(letter) {
      return if is_last { :script } else { :attached_script(letters[at + 1..]) }
    }

    if @valued.has(letter) and is_last { return :value }

    // Some shells would take the rest of the word for more options, and the next for the value.
    return if @valued.has(letter) and not @is_shell { :anything } else { :perhaps_value }
  }

  :anything
}
