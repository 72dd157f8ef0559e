-- Today's tables, to read. The server never runs this file. migrations.stet makes the tables, and a
-- test checks that they come out like these. database.stet has the rules that span rows.

-- Account 1's one token is ADMIN_TOKEN, and every other account's is its token_hash.
create table account (
  id bigserial primary key,
  name text not null,
  role text not null,
  token_hash bytea unique,
  constraint admin_has_no_stored_token check (id <> 1 or token_hash is null));

create table wedding_order (
  id bigserial primary key,
  couple_id bigint not null references account,
  title text not null);
create index order_by_couple on wedding_order (couple_id, id);

create table photo (
  id bigserial primary key,
  order_id bigint not null references wedding_order,
  name text not null,
  unique (order_id, id));

-- An entry in a photo's history, numbered from 1. One with no version is a request from the couple.
create table revision (
  order_id bigint not null,
  photo_id bigint not null,
  number bigint not null,
  version bigint,
  sha256 text,
  note text not null,
  at timestamptz not null,
  primary key (order_id, photo_id, number),
  unique (order_id, photo_id, version),
  foreign key (order_id, photo_id) references photo (order_id, id),
  check ((version is null) = (sha256 is null)));

-- A request that the couple dropped in every product that had its photo. `revision` is how many
-- entries the photo had then, and `kept` is the versions that those products were left with.
create table dropped_request (
  order_id bigint not null,
  photo_id bigint not null,
  number bigint not null,
  revision bigint not null,
  kept bigint[] not null,
  primary key (order_id, photo_id, number),
  foreign key (order_id, photo_id, number) references revision (order_id, photo_id, number));

create table product (
  id bigserial primary key,
  order_id bigint not null references wedding_order,
  kind text not null,
  family text not null,
  quantity bigint not null check (quantity >= 1),
  remake_cost_cents bigint not null check (remake_cost_cents >= 0),
  canceled_at timestamptz,
  unique (order_id, id));

-- One copy of a product.
create table item (
  id bigserial primary key,
  order_id bigint not null,
  product_id bigint not null,
  copy_number bigint not null,
  unique (order_id, id),
  unique (order_id, product_id, copy_number),
  foreign key (order_id, product_id) references product (order_id, id));

-- Layout 1 is the one that a product was added with. Each later one was proposed, at `at`.
create table layout (
  order_id bigint not null,
  product_id bigint not null,
  number bigint not null,
  photo_ids bigint[] not null,
  state text not null check (state in ('open', 'current', 'superseded', 'declined')),
  proposed_by text check (proposed_by in ('couple', 'studio')),
  at timestamptz,
  primary key (order_id, product_id, number),
  foreign key (order_id, product_id) references product (order_id, id),
  check ((number = 1) = (proposed_by is null) and (number = 1) = (at is null)));
create unique index one_current_layout on layout (order_id, product_id) where state = 'current';
create unique index one_open_layout on layout (order_id, product_id) where state = 'open';

-- Says that a product has, or has had, a photo, so that approvals can refer to that. Only a slot from
-- before there were layouts has a `position`. It's kept as history, and the server doesn't use it.
create table slot (
  order_id bigint not null,
  product_id bigint not null,
  position bigint,
  photo_id bigint not null,
  primary key (order_id, product_id, photo_id),
  unique (order_id, product_id, position),
  foreign key (order_id, product_id) references product (order_id, id),
  foreign key (order_id, photo_id) references photo (order_id, id));

-- `revision` is how many entries the photo had then. `asked_at` is when the couple asked for this
-- version, and it's null if they didn't.
create table approval (
  id bigserial primary key,
  order_id bigint not null,
  product_id bigint not null,
  photo_id bigint not null,
  version bigint not null,
  revision bigint not null,
  asked_at timestamptz,
  at timestamptz not null,
  foreign key (order_id, product_id, photo_id) references slot (order_id, product_id, photo_id),
  foreign key (order_id, photo_id, version) references revision (order_id, photo_id, version));
create index approval_by_slot on approval (order_id, product_id, photo_id, id);

create table batch (
  id bigserial primary key,
  lab text not null,
  sent_at timestamptz not null);

-- `images` is what was sent. `arrived` and `defects` are what the latest inspection found.
create table job (
  id bigserial primary key,
  order_id bigint not null,
  item_id bigint not null,
  batch_id bigint not null references batch,
  images jsonb not null,
  state text not null default 'current' check (state in ('current', 'replaced', 'recalled')),
  began_at timestamptz,
  arrived jsonb,
  defects text[] not null default array[]::text[],
  delivered_at timestamptz,
  unique (order_id, id),
  foreign key (order_id, item_id) references item (order_id, id),
  check (state = 'current' or (state = 'replaced') = (began_at is not null)),
  check (arrived is null or began_at is not null),
  check (delivered_at is null or arrived is not null),
  constraint delivered_job_has_no_defect check (delivered_at is null or cardinality(defects) = 0));
create unique index one_current_job on job (order_id, item_id) where state = 'current';
create index job_by_item on job (order_id, item_id);
create index job_by_batch on job (batch_id);

-- The charge for a job that took the place of another.
create table remake (
  order_id bigint not null,
  job_id bigint not null,
  replaces_id bigint not null,
  payer text not null check (payer in ('couple', 'studio', 'lab')),
  cost_cents bigint not null,
  mismatches jsonb not null,
  primary key (order_id, job_id),
  constraint replaced_once unique (order_id, replaces_id),
  foreign key (order_id, job_id) references job (order_id, id),
  foreign key (order_id, replaces_id) references job (order_id, id));
