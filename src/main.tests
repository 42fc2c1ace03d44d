// The server's flags. The other tests of the whole server are in scenes/.
import server/scenarios { run_command }
import ./scenes/helpers { listen_flag }

with scenarios

test "--day and --keep have to be more than zero" {
  scenarios.run(main, autostart: false, () => {
    flag = each("--day", "--keep")
    result = run_command("{listen_flag.join(" ")} {flag} 0s")
    expect result.exit_code == 2 and result.stderr.contains("{flag}: has to be more than 0s")
  })
}
