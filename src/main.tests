// These tests run the real main on a simulated machine.
import server/scenarios { CommandResult, run_command, write_file }
import ./fixtures { plain_rig_json }

// Fish a is 60 cm long, and is bent in its third frame. Fish b is 50 cm long. Fish c is turned by
// 34 degrees.
const seen = """
  track,frame,left_nose_x,left_nose_y,left_tail_x,left_tail_y,right_nose_x,right_nose_y,right_tail_x,right_tail_y
  a,1,1000,400,400,400,800,400,200,400
  b,1,900,300,400,300,700,300,200,300
  a,2,1000,400,400,400,800,400,200,400
  a,3,940,400,400,400,740,400,200,400
  c,3,900,400,600,400,700,400,350,400
  """

fn with_tool(scene: fn()) {
  scenarios.run(main, autostart: false, files: [("rig", plain_rig_json), ("seen", seen)], scene)
}

fn refusal(message: Str) -> CommandResult {
  CommandResult { exit_code: 2, stderr: "penweight: {message}\n" }
}

test "lengths lists each fish once, and accounts for every sighting" with scenarios {
  summary = """
    Sightings      3 used, 2 rejected
                   badly angled: 1
                   bent: 1
    Fish measured  2
                   not checked for a bend (one frame, no mid-body point): 1

    """
  with_tool(() => {
    expect run_command("lengths seen --rig rig")
      == CommandResult { stdout: "track,length_cm,frames\na,60.0,2\nb,50.0,1\n", stderr: summary }
    expect run_command("lengths seen --rig rig --max-angle 35 --max-shortfall 11").stdout
      == "track,length_cm,frames\na,60.0,3\nb,50.0,1\nc,36.1,1\n"
  })
}

test "bad input is refused, with its file and place" with scenarios {
  with_tool(() => {
    expect run_command("lengths nope --rig rig") == refusal("nope: no such file or folder")
    write_file("twice", seen.replace("a,2", "a,1"))
    expect run_command("lengths twice --rig rig")
      == refusal("twice: line 4 has the same track and frame as line 2")
    expect run_command("lengths seen --rig rig --max-angle 91").exit_code == 2
    expect run_command("lengths seen --rig seen").exit_code == 2
  })
}
