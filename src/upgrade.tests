// Scenes on data from the last build whose deals had just one grant, and no revisions.
import server/scenarios
import ./scenes { add_contract, amend, ask, by_ref, send, with_data }

with scenarios

// That build wrote this, and no later one can. It has the contract C1 and the open offer O1.
const single_grant_data = embed "single_grant_data/"

test "deals that an earlier build saved are as they were, at revision 1" {
  with_data(single_grant_data, () => {
    expect send("bo", [by_ref(1, "follow", "C1"), by_ref(2, "follow", "O1")]) == [
      `{"type":"deal","id":1,"ref":"C1","title":"Dune","buyer":"Lizzie",`
        + `"terms":"French audio, France, from 2028-01-01 through 2032-12-31",`
        + `"staff":"ann","status":"signed","revision":1}`,
      `{"type":"deal","id":2,"more":true,"ref":"O1","title":"Dune","buyer":"Lizzie",`
        + `"terms":"German audio, Germany, from 2028-01-01 through 2032-12-31",`
        + `"staff":"ann","status":"open","revision":1,"expires":"2028-01-09T00:53:13.157Z"}`,
    ]
  })
}

test "deals that an earlier build saved can be signed and amended" {
  with_data(single_grant_data, () => {
    expect ask("bo", [
      by_ref(1, "sign", "O1"),
      amend(2, "C1", 1, "French audio, France, from 2028 through 2037"),
    ]) == ["1 O1 signed", "2 C1 signed r2"]
    expect send("bo", [add_contract(1, "C1", "French audio, France, from 2028 through 2032")])
      == send("bo", [by_ref(1, "follow", "C1")])
  })
}
