// Asks what one record says.
import icons { Icon }
import ../dns { Answer, Question, Record }
import ../entries { spell_seconds }
import ../move { Move }
import ../words
import ../zone_text
import ./parts { MistakeNote, Say }

table Shape  | label: Str     | field: Str {
  addresses  | "An address"   | "IP addresses (A and AAAA)"
  alias      | "Another name" | "The name it points to (CNAME)"
  mail_hosts | "Mail hosts"   | "Priority and name, one to a line (MX)"
  nothing    | "There's none" | ""
}

// A domain's own name can't be an alias, since it has other records too.
fn shapes_for(question: Question, domain: Str) -> List<Shape> {
  if question.kind == :mail { return [:mail_hosts, :nothing] }
  if question.name == domain { [:addresses, :nothing] } else { [:addresses, :alias, :nothing] }
}

fn shape_of(answer: Answer) -> Shape {
  match answer {
    :addresses(_) => :addresses
    :alias(_) => :alias
    :mail_hosts(_) => :mail_hosts
    :nothing => :nothing
  }
}

fn typed_value(record: Record) -> Text {
  zone_text.lines(record)
    .map(line => line.value)
    .join(if record.question.kind == :mail { "\n" } else { ", " })
}

fn read_record(question: Question, shape: Shape, value: Str, lifetime: Str, domain: Str) -> Record {
  answer: Answer = match shape {
    :addresses => :addresses(entries.read_addresses(value))
    :alias => :alias(entries.read_name(value, domain))
    :mail_hosts => :mail_hosts(entries.read_mail_hosts(value, domain))
    :nothing => return Record { question, answer: :nothing, lifetime: 0 }
  }

  Record { question, answer, lifetime: entries.read_lifetime(lifetime) }
}

// Why the interview has come to this name.
fn reason_for(move: Move, question: Question) -> Text {
  needed = "Needed for {words.mention_all(move.users_of(question))}"
  source = move.questions().first_where(other => {
    move.zone.get(other) is some(record) and record.leads_to().has(:name(question))
  })

  if source is some(other) and not move.in_use().any(it => it.question() == question) {
    "{needed}, because {if other.kind == :mail { "the MX record" } else { other.name }} points here."
  } else {
    "{needed}."
  }
}

pub view RecordForm(move: Move, question: Question, known: Record?, on.save: Record, on.cancel) {
  var shape = known.map(it => shape_of(it.answer)) else shapes_for(question, move.domain)[0]
  var typed = known.map(typed_value) else ""
  var lifetime = if known is some(record) and record.answer != :nothing {
    "{record.lifetime}"
  } else {
    ""
  }

  var mistake: Text? = none

  fn save() {
    record = read_record(question, @shape, @typed, @lifetime, move.domain) catch found {
      @mistake = found.message
      return
    }

    on.save(record)
  }

  <form class="record-form" on.submit={save()} on.input={@mistake = none}>
    <h2>
      if question.kind == :mail {
        "Who takes mail for {question.name}?"
      } else {
        "Where is {question.name}?"
      }
    </h2>
    if not move.users_of(question).is_empty() {
      <p class="hint reason">{reason_for(move, question)}</p>
    }
    if not move.owns(question.name) {
      <p>
        "This name belongs to someone else, so look it up yourself, with "
        <code>"dig {question.name}"</code> "."
      </p>
    } else if question.kind == :mail {
      <Say>"“In your DNS settings, is there a line of type MX? What does it say?”"</Say>
    } else {
      <Say>
        "“In your DNS settings, what do the A, AAAA or CNAME lines for {question.name} say?”"
      </Say>
      if move.zone.wildcard_for(question) is some(wildcard) {
        <p class="finding caution">
          <Icon name={icons.info}/>
          "If it has no line of its own, choose “There's none”. A lookup would show the answer of {wildcard.question.name}, which may be about to change."
        </p>
      }
    }
    <div class="segmented" role="group" aria-label="What the record gives">
      for choice in shapes_for(question, move.domain) {
        <button
          type="button"
          aria-pressed={choice == @shape}
          on.click={(@shape, @mistake) = (choice, none)}
        >
          {choice.label}
        </button>
      }
    </div>
    if @shape == :nothing {
      if question.kind == :mail {
        <p>"With no MX record, mail is delivered to the address of {question.name} itself."</p>
      }
    } else {
      <label>
        {@shape.field}
        if @shape == :mail_hosts {
          <textarea
            autofocus
            spellcheck="false"
            placeholder="10 mail.{move.domain}"
            value={edit @typed}
          ></textarea>
        } else {
          <input autofocus autocapitalize="none" spellcheck="false" value={edit @typed}/>
        }
      </label>
      <LifetimeField typed={edit @lifetime}/>
    }
    <MistakeNote message={@mistake}/>
    <div class="row">
      <button class="primary">"Save record"</button>
      if move.next_question() != question {
        <button type="button" on.click={on.cancel()}>"Cancel"</button>
      }
    </div>
  </form>
}

view LifetimeField(edit typed: Text) {
  <div class="lifetime">
    <label>"Lifetime (TTL)" <input placeholder="14400, or 4h" value={edit @typed}/></label>
    <output>
      if entries.lifetime(@typed) is some(seconds) { "= {spell_seconds(seconds)}" }
    </output>
    <p class="hint">
      "Read it from the DNS panel or the domain's own name server, since a cache shows only the time that's left. If the lines differ, or it was lowered lately, give the longest."
    </p>
  </div>
}
