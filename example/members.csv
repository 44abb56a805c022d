kind,subject_type,subject,target,from,until
member,person,Ann,Payables,2024-01-01,2025-01-01
member,group,Payables,Finance,2024-03-01,
member,person,Ann,On leave,2024-06-01,2024-07-01
member,person,Bo,On leave,2024-08-01,2024-08-15
