// The settings that the server starts with.
import io
import server/scenarios { anonymous, run_command, start }

test "the server only starts with a quota of 1 to 100,000 keys" with scenarios {
  scenarios.run(main, autostart: false, () => {
    refused = run_command("KEYS_PER_ACCOUNT={each("0", "-1", "100001", "2.5", "many")}")
    expect refused.exit_code == 2 and refused.stderr.contains("KEYS_PER_ACCOUNT")
    start(["KEYS_PER_ACCOUNT=100000"])
    expect anonymous().get("/healthz").status() == 200
  })
}

test "the server only starts with a day of a second to a week" with scenarios {
  scenarios.run(main, autostart: false, () => {
    // A scene's usual data folder is there already.
    refused = run_command("DATA=new DAY_SECONDS={each("0", "604801", "soon")}")
    expect refused.exit_code == 2 and refused.stderr.contains("DAY_SECONDS")
    expect not io.exists("new")
    start(["DATA=new", "DAY_SECONDS=604800", "KEYS_PER_ACCOUNT="])
    expect anonymous().get("/healthz").status() == 200 and io.exists("new")
  })
}
