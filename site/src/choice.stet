// A select for one of a street's pipes or manholes, which may change while the form is open.
import ../../share/plan { Pipe, meters }

pub data Option { key value: Text, label: Text }

// What a form keeps in its address for a pipe. No other pipe has it, and nor does this one once it
// has been split or renamed, so a reload can't turn a choice into another. A manhole's name may
// have " to " in it, so `upper.size` says where the first name ends. Addresses and drafts on crews'
// devices have these keys, so don't change how they're written.
pub fn pipe_key(pipe: Pipe, version: Int) -> Text { "{pipe.name()}.{pipe.upper.size}.{version}" }

pub fn pipe_label(pipe: Pipe) -> Text { "{pipe.name()} ({meters(pipe.length)})" }

// If `chosen` is no longer among the options, this asks again, and never chooses for the person.
pub view Choice(label: Str, noun: Literal, options: [Option], chosen: Str, on.choose: Text) {
  live is_offered = options.any(it => it.value == chosen)

  <div>
    <label>
      {label}
      <select
        name={noun}
        value={if @is_offered { Text(chosen) } else { "" }}
        on.change={on.choose(value)}
        required
      >
        <option value="">"Choose a {noun}"</option>
        for option in options { <option value={option.value}>{option.label}</option> }
      </select>
    </label>
    if not @is_offered and not chosen.is_empty() {
      <p class="alert warning" role="alert">
        "That {noun} has changed since you chose it. Choose the {noun} again."
      </p>
    }
  </div>
}
