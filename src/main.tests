// The server's flags. The other tests of the whole server are in scenes/.
import server/scenarios { run_command }
import ./scenes/helpers { listen_flag }

with scenarios

test "--keep has to be more than zero" {
  scenarios.run(main, autostart: false, () => {
    result = run_command("{listen_flag.join(" ")} --keep 0s")
    expect result.exit_code == 2 and result.stderr.contains("--keep: has to be more than 0s")
  })
}
