// Who is calling, and which rows they may reach. A statement takes each table from a method of its
// caller, so a handler can only do what that kind of caller may. Only the tables that every role
// may read need no caller.

import error
import json { Json }
import keys
import serving
import sql { Row }
import server/auth
import server/db { Tx }
import server/http { SignedIn, Staff }
import server/row_ids { Id }
import server/tables
import server/verbs

// ## Callers

// Each role has its own job, and none includes another's. The library knows a role by its number,
// and counts those from `admin` up as its staff, so that has to stay last.
pub type Role = manager | bookkeeper | controller | admin
pub Role is Json
pub Role is Row

// The first migration adds this account.
const admin_id = 1

// Who signed in, and with which token. ADMIN_TOKEN is a setting, and so has no stored hash.
pub type Bearer { pub readonly account_id: Int, token_hash: [u8; 32]? }

fn Bearer.name(self) -> Text { "{@account_id}" }

data Account is Row { id: Int, role: Role, department_id: Int? }

pub fn sign_in(request: http.SignInRequest, admin_token: keys.Key) -> auth.SignIn<Bearer> {
  proof = auth.verify_key("ADMIN_TOKEN", request.bearer(), admin_token) catch e {
    return auth.key_unavailable(e)
  }

  if proof is not none {
    admin = Bearer { account_id: admin_id, token_hash: none }
    return auth.by_proof_lookup_with_id(proof, _ => :found(admin, Int(Role.admin)), Bearer.name)
  }

  auth.by_hash_with_id(request.bearer(), find_bearer, Bearer.name)
}

fn find_bearer(take hash: [u8; 32]) -> auth.LookupResult<Bearer> {
  owner = Accounts.whole().find_by_token<Account>("token_hash", hash) else return :unknown
  :found(Bearer { account_id: owner.id, token_hash: hash }, Int(owner.role))
}

// Their account, unless their token has been revoked or replaced since they signed in.
fn Bearer.account(self) -> sql.Writable<Accounts, sql.Everyone> {
  own = Accounts.rows().where("id = {@account_id}")
  if @token_hash is some(hash) { own.where("token_hash = {hash}") } else { own }
}

pub fn token_has_ended() -> error.Error {
  error.new(401, "That token has been revoked or replaced.")
}

// Signing in comes before a request's body, so its transaction has to check the token again.
fn account_with_role(edit tx: Tx, bearer: Bearer, roles: [Role]) -> Account {
  claim if succeeds { roles.has(result.role) }

  account = tx.one<Account>("select * from {bearer.account()}") else fail token_has_ended()
  if not roles.has(account.role) { fail error.forbidden("Your role doesn't allow that.") }
  account
}

// A caller who may write. A route can only admit one as a `writes.Writing`.
pub access trait Writer {
  type By: http.Verified<Bearer>
  const needs: Role

  readonly admit_writer(take by: Self.By, edit tx: Tx) -> Self
    fails error.Error allowing serving.Reads

  bearer(self) -> Bearer
}

pub check Admin { bearer: Bearer }

pub Admin is Writer {
  needs = :admin
  fn bearer(self) -> Bearer { @bearer }
  fn admit_writer(take by: Staff<Bearer>, edit tx: Tx) -> Admin {
    _ = account_with_role(edit tx, by.id, [Admin.needs])
    Admin { bearer: by.id }
  }
}

// An admin also reads the accounts.
pub Admin is verbs.Caller<Bearer> {
  checks = ["admin"]
  may_write = false
  fn admit(take by: Staff<Bearer>, _: (), edit tx: Tx) -> Admin { Admin.admit_writer(by, edit tx) }
}

pub check Bookkeeper { pub id: Int, bearer: Bearer }

pub Bookkeeper is Writer {
  needs = :bookkeeper
  fn bearer(self) -> Bearer { @bearer }
  fn admit_writer(take by: SignedIn<Bearer>, edit tx: Tx) -> Bookkeeper {
    Bookkeeper { id: account_with_role(edit tx, by.id, [Bookkeeper.needs]).id, bearer: by.id }
  }
}

pub check Manager { pub id: Int, department_id: Int, bearer: Bearer }

pub Manager is Writer {
  needs = :manager
  fn bearer(self) -> Bearer { @bearer }
  fn admit_writer(take by: SignedIn<Bearer>, edit tx: Tx) -> Manager {
    account = account_with_role(edit tx, by.id, [Manager.needs])
    department_id = account.department_id else panic("a manager has a department")
    Manager { id: account.id, department_id, bearer: by.id }
  }
}

pub check Controller { pub id: Int, bearer: Bearer }

pub Controller is Writer {
  needs = :controller
  fn bearer(self) -> Bearer { @bearer }
  fn admit_writer(take by: SignedIn<Bearer>, edit tx: Tx) -> Controller {
    Controller { id: account_with_role(edit tx, by.id, [Controller.needs]).id, bearer: by.id }
  }
}

// A bookkeeper or a controller. They may see the whole company's figures.
pub check Accountant {}

pub Accountant is verbs.Caller<Bearer> {
  checks = ["accountant"]
  may_write = false
  fn admit(take by: SignedIn<Bearer>, _: (), edit tx: Tx) -> Accountant {
    _ = account_with_role(edit tx, by.id, [:bookkeeper, :controller])
    Accountant {}
  }
}

// Anyone who may look at assets. Only a manager has a department, which limits what they see.
pub check Reader { department_id: Int? }

pub Reader is verbs.Caller<Bearer> {
  checks = ["reader"]
  may_write = false
  fn admit(take by: SignedIn<Bearer>, _: (), edit tx: Tx) -> Reader {
    account = account_with_role(edit tx, by.id, [:manager, :bookkeeper, :controller])
    Reader { department_id: account.department_id }
  }
}

// ## Tables

pub type Accounts {}
Accounts is tables.Shared { name = "account" }

pub Accounts is row_ids.Table {
  Key = Int
  fn column() -> row_ids.Column { Accounts.whole().ids_in("id") }
}

pub type Departments {}
Departments is tables.Shared { name = "department" }

pub Departments is row_ids.Table {
  Key = Int
  fn column() -> row_ids.Column { Departments.whole().ids_in("id") }
}

pub type Classes {}
Classes is tables.Shared { name = "asset_class" }

pub Classes is row_ids.Table {
  Key = Int
  fn column() -> row_ids.Column { Classes.whole().ids_in("id") }
}

pub type Assets {}
Assets is tables.Shared { name = "asset" }

pub Assets is row_ids.Table {
  Key = Int
  fn column() -> row_ids.Column { Assets.whole().ids_in("id") }
}

pub type Entries {}
Entries is tables.Shared { name = "entry" }

type CountedEntries {}
CountedEntries is tables.Shared { name = "counted_entry" }

pub type CountedClasses {}
CountedClasses is tables.Shared { name = "counted_class" }

pub type Transfers {}

Transfers is tables.Shared {
  name = "transfer"
  fixed = ["asset_id", "date", "department_id"]
}

pub type ClosedMonths {}
ClosedMonths is tables.Shared { name = "closed_month" }

pub type ClosedLines {}
ClosedLines is tables.Shared { name = "closed_line" }

pub type ClosedShares {}
ClosedShares is tables.Shared { name = "closed_share" }

pub type ClosedMovements {}
ClosedMovements is tables.Shared { name = "closed_movement" }

pub type ClosedCodes {}
ClosedCodes is tables.Shared { name = "closed_codes" }

pub type UndatedDisposals {}
UndatedDisposals is tables.Shared { name = "undated_disposal" }

// ## What every role may read

pub fn departments() -> sql.Rows<Departments> { Departments.rows().read_only() }
pub fn classes() -> sql.Rows<Classes> { Classes.rows().read_only() }
pub fn closed_months() -> sql.Rows<ClosedMonths> { ClosedMonths.rows().read_only() }

// ## What an admin may reach

pub fn Admin.accounts(self) -> sql.Writable<Accounts, sql.Everyone> { Accounts.rows() }
pub fn Admin.departments(self) -> sql.Writable<Departments, sql.Everyone> { Departments.rows() }

// ## What a bookkeeper may change

pub fn Bookkeeper.assets(self) -> sql.Writable<Assets, sql.Everyone> { Assets.rows() }
pub fn Bookkeeper.entries(self) -> sql.Writable<Entries, sql.Everyone> { Entries.rows() }
pub fn Bookkeeper.transfers(self) -> sql.Writable<Transfers, sql.Everyone> { Transfers.rows() }

// ## What a manager may change

pub fn Manager.transfers(self) -> sql.Writable<Transfers, sql.Everyone> {
  Transfers.rows().where("department_id = {@department_id}")
}

// One asset's, if it has been offered to their department. With `in` a list of those assets,
// Postgres would read the whole list to check each new entry.
pub fn Manager.entries_of(self, asset_id: Int) -> sql.Writable<Entries, sql.Everyone> {
  Entries.rows().restrict_to("""
    asset_id = {asset_id}
      and exists (select 1 from {@transfers()} where transfer.asset_id = {asset_id})
    """)
}

// ## What a controller may reach

pub fn Controller.reader(self) -> Reader { Reader { department_id: none } }
pub fn Controller.classes(self) -> sql.Writable<Classes, sql.Everyone> { Classes.rows() }

pub fn Controller.closed_months(self) -> sql.Writable<ClosedMonths, sql.Everyone> {
  ClosedMonths.rows()
}

pub fn Controller.closed_lines(self) -> sql.Writable<ClosedLines, sql.Everyone> {
  ClosedLines.rows()
}

pub fn Controller.closed_shares(self) -> sql.Writable<ClosedShares, sql.Everyone> {
  ClosedShares.rows()
}

pub fn Controller.closed_movements(self) -> sql.Writable<ClosedMovements, sql.Everyone> {
  ClosedMovements.rows()
}

// Those that stood when the latest close began, even if they've been voided since.
pub fn Controller.counted_entries(self) -> sql.Rows<Entries> {
  // With `in` or `exists`, Postgres may plan a join that reads the whole table for each batch.
  Entries.rows()
    .read_only()
    .where("(select true from {CountedEntries.rows()} where counted_entry.entry_id = entry.id)")
}

// The assets' classes when the latest close began, even if they've been changed since.
pub fn Controller.counted_classes(self) -> sql.Rows<CountedClasses> {
  CountedClasses.rows().read_only()
}

// It has no row once their token has ended. package.stet keeps this for the close.
pub fn Controller.own_account(self) -> sql.Writable<Accounts, sql.Everyone> { @bearer.account() }

// ## What an accountant may read

pub fn Accountant.reader(self) -> Reader { Reader { department_id: none } }
pub fn Accountant.closed_codes(self) -> sql.Rows<ClosedCodes> { ClosedCodes.rows().read_only() }

pub fn Accountant.closed_movements(self) -> sql.Rows<ClosedMovements> {
  ClosedMovements.rows().read_only()
}

// ## What a reader may see

// A manager sees the assets that were ever bought for their department, or offered to it.
pub fn Reader.assets(self) -> sql.Rows<Assets> {
  own = @department_id else return Assets.rows().read_only()
  Assets.rows().read_only().where("""
    id in (select entry.asset_id from {Entries.rows()} where entry.department_id = {own}
      union all
      select transfer.asset_id from {Transfers.rows()} where transfer.department_id = {own})
    """)
}

// They see all that belongs to those assets, in any table that has an `asset_id`.
fn Reader.of_visible_assets<T: sql.Named>(self, rows: sql.Rows<T>) -> sql.Rows<T> {
  if @department_id is none { return rows }
  rows.where("asset_id in (select asset.id from {@assets()})")
}

pub fn Reader.entries(self) -> sql.Rows<Entries> { @of_visible_assets(Entries.rows().read_only()) }

pub fn Reader.transfers(self) -> sql.Rows<Transfers> {
  @of_visible_assets(Transfers.rows().read_only())
}

pub fn Reader.closed_lines(self) -> sql.Rows<ClosedLines> {
  @of_visible_assets(ClosedLines.rows().read_only())
}

pub fn Reader.closed_shares(self) -> sql.Rows<ClosedShares> {
  @of_visible_assets(ClosedShares.rows().read_only())
}

pub fn Reader.undated_disposals(self) -> sql.Rows<UndatedDisposals> {
  @of_visible_assets(UndatedDisposals.rows().read_only())
}
