import server/scenarios { set_disk_fault }
import ./main
import ./scenes { in_browser, send_files, sign_up }

with scenarios

test "a queued audit's page is told when the results are ready" {
  scenarios.run(main.main, () => {
    ann = sign_up("ann")
    set_disk_fault(:slow(2s))  // This keeps the audit queued for a while.
    address = "/audits/{send_files(ann).text_at("id")}"
    expect in_browser(ann).get(address).contains(`<script src="/live.js">`)
    expect ann.get("/live.js").contains("EventSource")

    events = ann.stream("{address}/events")
    expect events.next(1s).contains("changed") and ann.get(address).text_at("status") == "queued"
    expect events.next(1m).contains("changed") and ann.get(address).text_at("status") == "done"
    expect not in_browser(ann).get(address).contains("<script")
  })
}

test "only an audit's team can watch it" {
  scenarios.run(main.main, () => {
    id = send_files(sign_up("ann")).text_at("id")
    expect sign_up("bo").get("/audits/{id}/events").status() == 404
  })
}
