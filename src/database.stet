// The tables. Every statement in the program is checked against them.
import server/db
import server/idempotency_sql
import server/members_sql
import server/session_sql

pub type Migrations {}

// At startup the server runs any of these that it hasn't run before. To change a table, add a step
// at the end, and never edit one that has run.
pub Migrations is db.Schema {
  steps = [
    db.app_id("6895141944b7024f"),
    idempotency_sql.create_table,
    session_sql.create_table,
    members_sql.create_table,
    // Coordinates are in microdegrees.
    db.step(
      "create_waypoint",
      """
        create table waypoint (
          id bigserial primary key,
          sailor_id text not null references st_member on delete cascade,
          name text not null,
          latitude integer not null check (latitude between -90000000 and 90000000),
          longitude integer not null check (longitude between -180000000 and 180000000),
          unique (sailor_id, id))
        """,
    ),
    // With sailor_id in both foreign keys, a route can only stop at its own sailor's waypoints.
    db.step(
      "create_route",
      """
        create table route (
          id bigserial primary key,
          sailor_id text not null references st_member on delete cascade,
          name text not null,
          unique (sailor_id, id));
        create table stop (
          sailor_id text not null,
          route_id bigint not null,
          number integer not null,
          waypoint_id bigint not null,
          primary key (sailor_id, route_id, number),
          foreign key (sailor_id, route_id) references route (sailor_id, id) on delete cascade,
          foreign key (sailor_id, waypoint_id) references waypoint (sailor_id, id));
        create index stop_by_waypoint on stop (sailor_id, waypoint_id)
        """,
    ),
    db.step(
      "add_waypoint_version",
      "alter table waypoint add column version bigint not null default 1",
    ),
    db.step("add_route_version", "alter table route add column version bigint not null default 1"),
    // The departure is RFC 3339 text, since a timestamptz would lose its offset. The variation is
    // in microdegrees.
    db.step(
      "create_passage",
      """
        create table passage (
          id bigserial primary key,
          sailor_id text not null,
          route_id bigint not null,
          depart text not null,
          speed_kn numeric(4, 2) not null check (speed_kn between 0.1 and 60),
          variation integer not null check (variation between -180000000 and 180000000),
          unique (sailor_id, route_id),
          foreign key (sailor_id, route_id) references route (sailor_id, id) on delete cascade)
        """,
    ),
    db.step(
      "create_leg_override",
      """
        create table leg_override (
          sailor_id text not null,
          route_id bigint not null,
          from_id bigint not null,
          to_id bigint not null,
          repeat integer not null,
          speed_kn numeric(4, 2) check (speed_kn between 0.1 and 60),
          variation integer check (variation between -180000000 and 180000000),
          wait_minutes integer check (wait_minutes between 0 and 43200),
          stream_set integer check (stream_set between 0 and 359),
          drift_kn numeric(4, 2) check (drift_kn between 0 and 20),
          check ((stream_set is null) = (drift_kn is null)),
          primary key (sailor_id, route_id, from_id, to_id, repeat),
          foreign key (sailor_id, route_id) references passage (sailor_id, route_id)
            on delete cascade)
        """,
    ),
  ]
}
