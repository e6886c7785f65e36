// The tables. The tests check every statement in the program against them.
import server/db
import server/db_rules
import server/idempotency_sql

pub type Migrations {}

// At startup the server runs any of these that it hasn't run before. To change a table, add a step
// at the end, and never edit one that has run. For a rule that spans rows, such as a total, add a
// step from server/db_rules.
pub Migrations is db.Schema {
  steps = [
    // Another app has another id, so neither starts on the other's database. Only change it if you
    // copy this project to begin a new app.
    db.app_id("e152c3b531f5b152"),
    idempotency_sql.create_table,
    db.step(
      "create_account",
      """
        create table account (
          id bigserial primary key,
          name text not null,
          role text not null,
          token_hash bytea unique);
        insert into account (name, role) values ('admin', 'staff')
        """,
    ),
    db.step(
      "create_item",
      `create table item (sku text collate "C" primary key, name text not null)`,
    ),
    db.step(
      "create_market",
      """
        create table market (code text collate "C" primary key, name text not null)
        """,
    ),
    db.step(
      "create_distributor",
      """
        create table distributor (
          code text collate "C" primary key,
          name text not null,
          market text collate "C" not null references market,
          first_day date not null,
          last_day date check (last_day >= first_day));
        create index distributor_by_market on distributor (market, code)
        """,
    ),
    db.step(
      "create_product",
      """
        create table product (
          distributor text collate "C" references distributor,
          code text collate "C",
          primary key (distributor, code));
        create table content (
          distributor text collate "C",
          product text collate "C",
          item text collate "C" references item,
          quantity integer not null check (quantity > 0),
          primary key (distributor, product, item),
          foreign key (distributor, product) references product on delete cascade)
        """,
    ),
    db.step(
      "create_shipment",
      """
        create table shipment (
          reference text collate "C" primary key,
          distributor text collate "C" not null references distributor,
          shipped_on date not null);
        create index shipment_by_distributor on shipment (distributor, shipped_on, reference);
        create index shipment_by_day on shipment (shipped_on, reference);
        create table shipment_line (
          shipment text collate "C" references shipment on delete cascade,
          item text collate "C" references item,
          units bigint not null check (units >= 0),
          primary key (shipment, item));
        create table opening_stock (
          distributor text collate "C" references distributor,
          item text collate "C" references item,
          units bigint not null check (units >= 0),
          primary key (distributor, item))
        """,
    ),
    db_rules.always(
      "shipped_while_trading",
      "shipment",
      """
        exists (select 1 from distributor where distributor.code = shipment.distributor
          and shipment.shipped_on between distributor.first_day
            and coalesce(distributor.last_day, 'infinity'))
        """,
      message: "A shipment has to be between its distributor's first and last days.",
    ),
    // Without an extension, the exclusion has no `=` for text, so it compares ranges of one code.
    db.step(
      "create_report",
      """
        create type code_range as range (subtype = text, collation = "C");
        create table report (
          distributor text collate "C" references distributor,
          first_day date,
          last_day date not null check (last_day >= first_day),
          primary key (distributor, first_day),
          constraint day_reported_once exclude using gist (
            code_range(distributor, distributor, '[]') with &&,
            daterange(first_day, last_day, '[]') with &&));
        create table sale (
          distributor text collate "C",
          first_day date,
          product text collate "C",
          month text collate "C",
          units bigint not null check (units >= 0),
          primary key (distributor, first_day, product, month),
          foreign key (distributor, first_day) references report on delete cascade,
          foreign key (distributor, product) references product)
        """,
    ),
    db_rules.always(
      "reported_while_trading",
      "report",
      """
        exists (select 1 from distributor where distributor.code = report.distributor
          and report.first_day >= distributor.first_day
          and report.last_day <= coalesce(distributor.last_day, 'infinity'))
        """,
      message: "A report has to be between its distributor's first and last days.",
    ),
    db.step(
      "add_market_limits",
      """
        alter table market
          add short_below_weeks integer not null default 6,
          add overstocked_above_weeks integer not null default 26,
          add check (short_below_weeks between 0 and overstocked_above_weeks)
        """,
    ),
    // The admin's token is a setting, so a stored one would be a second way in.
    db.step(
      "keep_admin_token_unstored",
      """
        update account set token_hash = null where id = 1;
        alter table account
          add constraint admin_token_unstored check (id <> 1 or token_hash is null)
        """,
    ).ignorable(),
    db.step(
      "add_arrival_days",
      """
        alter table distributor
          add transit_days integer not null default 0 check (transit_days between 0 and 180);
        alter table shipment add arrives_on date check (arrives_on >= shipped_on)
        """,
    ),
    db_rules.always(
      "arrives_while_trading",
      "shipment",
      """
        exists (select 1 from distributor where distributor.code = shipment.distributor
          and coalesce(shipment.arrives_on, shipment.shipped_on + distributor.transit_days)
            <= coalesce(distributor.last_day, 'infinity'))
        """,
      message: "A shipment has to arrive by its distributor's last day.",
    ),
  ]
}
