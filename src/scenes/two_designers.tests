// Two designers take turns with their own patterns, through power failures.
import server/scenarios { power_loss, start }
import ../main { send, with_server }
import ../reports
import ./model { chosen, commands, start_with_model }

with scenarios

type Designer = ann | bea
type Turn = says(Designer, command: u8) | starts_again(Designer) | power_loss
type Turns = List<Turn> where it.size <= 40

fn check_turns(turns: [Turn]) {
  with_server(() => {
    var hats = Designer.all.map(designer => start_with_model(designer.name))
    for turn in turns + [:power_loss] {
      match turn {
        :says(designer, command) => {
          line = chosen(commands, command)
          expect send(designer.name, line) == hats[Int(designer)].1.reply_to(line)
        }
        :starts_again(designer) => {
          expect send(designer.name, "erase {hats[Int(designer)].0}") == "OK Erased."
          hats[Int(designer)] = start_with_model(designer.name)
        }
        :power_loss => {
          power_loss()
          start([])
          for designer in Designer.all {
            hats[Int(designer)].1.must_look = true
            (key, model) = hats[Int(designer)]
            scenarios.close(designer.name)
            expect send(designer.name, "open {key}")
              == reports.overview(model.hat).text().trim_end()
          }
        }
      }
    }
  })
}

test "a designer's replies are as if she were alone, and the power never failed" (turns: Turns) {
  set_time_limit(120s)
  check_turns(turns)
}

test "each command's change is on disk by the time that it's answered" {
  // Command 0 turns to the brim, and shows any repair there, so that `pick` and `fix` can act.
  var turns = List<Turn>()
  for command in 0..commands.size {
    turns += [:says(:ann, 0), :power_loss, :says(:ann, 0), :says(:ann, u8(command)), :power_loss]
  }

  check_turns(turns)
}
