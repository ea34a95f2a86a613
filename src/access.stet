// Who is calling, and which rows they may reach. A statement takes each table from one of these
// functions, so no handler can reach a credit without a signed-in caller.

import json { Json }
import keys
import sql { Everyone, Row, Writable }
import server/auth
import server/http { SignedIn, Staff }
import server/tables

// ## Callers

// In order of rank, since the library knows a role by its number. An admin is a clerk who also
// manages the accounts.
pub type Role = clerk | admin
pub Role is Json
pub Role is Row

pub type Clerk = SignedIn<Text>

pub fn account_id(clerk: Clerk) -> Int {
  clerk.id.to_int() else panic("sign_in only gives out accounts' ids")
}

// The first migration adds this account.
pub const first_admin = 1

data TokenOwner is Row { id: Int, role: Role }

// The first admin's token is a setting. Every other is stored, as its hash.
pub fn sign_in(request: http.SignInRequest, admin_token: keys.Key) -> auth.SignIn<Text> {
  proof = auth.verify_key("ADMIN_TOKEN", request.bearer(), admin_token) catch e {
    return auth.key_unavailable(e)
  }

  if proof is not none {
    return auth.by_proof_lookup(proof, _ => :found("{first_admin}", Int(Role.admin)))
  }

  auth.by_hash(request.bearer(), hash => {
    owner = Accounts.whole().find_by_token<TokenOwner>("token_hash", hash) else return :unknown
    :found("{owner.id}", Int(owner.role))
  })
}

// ## Tables
// The clerks work for one forwarder, and share all of its credits.

pub type Accounts {}
Accounts is tables.Shared { name = "account" }

pub fn accounts(_: Staff<Text>) -> Writable<Accounts, Everyone> { Accounts.rows() }

pub type Credits {}
Credits is tables.Shared { name = "credit" }

pub fn credits(_: Clerk) -> Writable<Credits, Everyone> { Credits.rows() }

pub type Amendments {}

Amendments is tables.Shared {
  name = "amendment"
  fixed = ["credit_id", "number", "changes"]
}

pub fn amendments(_: Clerk) -> Writable<Amendments, Everyone> { Amendments.rows() }

pub type Shipments {}
Shipments is tables.Shared { name = "shipment" }

// A canceled shipment is kept, but counts for nothing and isn't shown.
pub fn shipments(_: Clerk) -> Writable<Shipments, Everyone> {
  Shipments.rows().where("canceled_at is null")
}

pub type Presentations {}
Presentations is tables.Shared { name = "presentation" }

pub fn presentations(_: Clerk) -> Writable<Presentations, Everyone> { Presentations.rows() }

// Those that the bank hasn't returned. A shipment has at most one.
pub fn live_presentations(_: Clerk) -> Writable<Presentations, Everyone> {
  Presentations.rows().where("returned_at is null")
}

// This includes those of shipments that have since been canceled, or moved to another credit.
pub fn presentations_under(_: Clerk, credit_id: Int) -> sql.Rows<Presentations> {
  Presentations.rows().where("credit_id = {credit_id}").read_only()
}

// This includes those that the bank has returned, whichever credit they were under.
pub fn presentations_of(_: Clerk, shipment_id: Int) -> sql.Rows<Presentations> {
  Presentations.rows().where("shipment_id = {shipment_id}").read_only()
}

pub type Waivers {}
Waivers is tables.Shared { name = "waiver" }

pub fn waivers(_: Clerk) -> Writable<Waivers, Everyone> { Waivers.rows() }
